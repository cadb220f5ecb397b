// Counts a stack by its layers, and sorts its oranges into those in view and those hidden.
import ./place { Place }
import ./sight { Disc, disc_at }
import ./stack { Stack }

pub data Layer { seen: List<Place>, hidden: List<Place>, gaps: List<Place> }

pub fn Layer.total(self) -> Int { @seen.size + @hidden.size }

// Whether the player can see the orange at `place`, past all the others in the stack.
pub spec fn shows(stack: Stack, place: Place) -> Bool {
  opaque
  disc_at(stack.packing(), place).shows_among(discs_of(stack))
}

pub fn discs_of(stack: Stack) -> List<Disc> {
  claim every orange in stack.oranges { result.has(disc_at(stack.packing(), orange)) }
  claim every disc in result {
    any orange in stack.oranges { disc == disc_at(stack.packing(), orange) }
  }

  stack.oranges.keys().map(orange => disc_at(stack.packing(), orange))
}

// Whether this layer has as many as there are of `oranges` at that height, each under the right
// heading, and has that height's gaps.
pub spec fn Layer.sorts(self, stack: Stack, oranges: [Place], height: Int) -> Bool {
  @total() == oranges.count(orange => orange.layer == height)
    and (every orange in @seen {
      oranges.has(orange) and orange.layer == height and shows(stack, orange)
    })
    and (every orange in @hidden {
      oranges.has(orange) and orange.layer == height and not shows(stack, orange)
    })
    and every gap: Place {
      @gaps.has(gap) == (gap.layer == height and stack.is_gap(gap))
    }
}

// The layers go from the table up.
pub fn layers_of(stack: Stack) -> List<Layer> {
  claim result.sum(layer => layer.total()) == stack.oranges.size
  claim every orange in stack.oranges {
    orange.layer < result.size
      and (result[orange.layer].seen.has(orange) or result[orange.layer].hidden.has(orange))
  }

  claim result.size <= stack.shape.side
  claim every height, layer in result { layer.sorts(stack, stack.oranges.keys(), height) }

  oranges = stack.oranges.keys()
  discs = discs_of(stack)
  gaps = stack.gaps()
  var layers = List<Layer>()
  for at, orange in oranges {
    invariant layers.sum(layer => layer.total()) == at
    invariant every done in oranges[..at] {
      done.layer < layers.size
        and (layers[done.layer].seen.has(done) or layers[done.layer].hidden.has(done))
    }

    invariant every height, layer in layers { layer.sorts(stack, oranges[..at], height) }

    while layers.size <= orange.layer {
      invariant layers.sum(layer => layer.total()) == at
      invariant every done in oranges[..at] {
        done.layer < layers.size
          and (layers[done.layer].seen.has(done) or layers[done.layer].hidden.has(done))
      }

      invariant every height, layer in layers { layer.sorts(stack, oranges[..at], height) }

      layers.push(Layer {
        seen: [],
        hidden: [],
        gaps: gaps.filter(gap => gap.layer == layers.size),
      })
    }

    edit layer = layers[orange.layer]
    if disc_at(stack.packing(), orange).is_in_view(discs) {
      layer.seen.push(orange)
    } else {
      layer.hidden.push(orange)
    }
  }

  layers
}

pub data Count { seen: Int, hidden: Int }

pub fn Count.total(self) -> Int { @seen + @hidden }

pub fn sum_of(counts: [Count]) -> Count {
  claim result.seen == counts.sum(count => count.seen)
  claim result.hidden == counts.sum(count => count.hidden)

  Count { seen: counts.sum(count => count.seen), hidden: counts.sum(count => count.hidden) }
}

pub fn count_of(layers: [Layer]) -> Count {
  claim result.total() == layers.sum(layer => layer.total())
  claim result.seen == layers.sum(layer => layer.seen.size)

  Count {
    seen: layers.sum(layer => layer.seen.size),
    hidden: layers.sum(layer => layer.hidden.size),
  }
}
