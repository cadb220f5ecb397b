// Counts a stack by its layers, and sorts its oranges into those in view and those hidden.
import ./place { Place }
import ./sight { disc_at }
import ./stack { Stack }

pub data Layer { seen: List<Place>, hidden: List<Place>, gaps: List<Place> }

pub fn Layer.total(self) -> Int { @seen.size + @hidden.size }

// The layers go from the table up.
pub fn layers_of(stack: Stack) -> List<Layer> {
  claim result.sum(layer => layer.total()) == stack.oranges.size
  claim every orange in stack.oranges {
    orange.layer < result.size
      and (result[orange.layer].seen.has(orange) or result[orange.layer].hidden.has(orange))
  }

  oranges = stack.oranges.keys()
  discs = oranges.map(orange => disc_at(stack.packing(), orange))
  gaps = stack.gaps()
  var layers = List<Layer>()
  for orange in oranges {
    while layers.size <= orange.layer {
      layers.push(Layer {
        seen: [],
        hidden: [],
        gaps: gaps.filter(gap => gap.layer == layers.size),
      })
    }

    edit layer = layers[orange.layer]
    if disc_at(stack.packing(), orange).is_in_view(discs) {
      layer.seen.push(orange)
    } else {
      layer.hidden.push(orange)
    }
  }

  layers
}

pub data Count { seen: Int, hidden: Int }

pub fn Count.total(self) -> Int { @seen + @hidden }

pub fn count_of(layers: [Layer]) -> Count {
  claim result.total() == layers.sum(layer => layer.total())

  Count {
    seen: layers.sum(layer => layer.seen.size),
    hidden: layers.sum(layer => layer.hidden.size),
  }
}
