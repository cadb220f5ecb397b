// Lays a stack's layers out flat and side by side, in reading order, as large as they'll fit.
import ./geometry { Bounds, Placement, Point }
import ./labels

const spacing = 14.0
const largest_radius = 30.0

// A layer's `outline` is in oranges' radii, but its label is the same size at any scale, and may be
// the wider of the two.
pub data Tray { outline: Bounds, label_width: F64 }

fn Tray.width(self, scale: F64) -> F64 { max(@outline.width() * scale, @label_width) + spacing }

// One line of trays, which is the layers from `first` up to `end`.
data Shelf { first: Int, end: Int, width: F64, height: F64 }

pub fn lay_out(layers: [Tray], room: Bounds) -> List<Placement> {
  var scale = largest_radius
  while not fits(shelves_for(layers, scale, room.width()), room) { scale *= 0.97 }

  shelves = shelves_for(layers, scale, room.width())
  margin = (room.height() - height_of(shelves)) / F64(shelves.size + 1)
  var placements = List<Placement>(), bottom = room.top
  for shelf in shelves {
    bottom += margin + shelf.height
    var left = room.center().x - shelf.width / 2.0
    for layer in layers[shelf.first..shelf.end] {
      width = layer.width(scale)
      origin = Point {
        x: left + width / 2.0 - layer.outline.center().x * scale,
        y: bottom - labels.height - layer.outline.bottom * scale,
      }

      placements.push(Placement { origin, scale })
      left += width
    }
  }

  placements
}

fn shelves_for(layers: [Tray], scale: F64, most_width: F64) -> List<Shelf> {
  var shelves = List<Shelf>()
  for i, layer in layers {
    width = layer.width(scale)
    if shelves.is_empty() or shelves[shelves.size - 1].width + width > most_width {
      shelves.push(Shelf { first: i, end: i, width: 0.0, height: 0.0 })
    }

    edit shelf = shelves[shelves.size - 1]
    shelf.end += 1
    shelf.width += width
    shelf.height = max(shelf.height, layer.outline.height() * scale + labels.height)
  }

  shelves
}

fn height_of(shelves: [Shelf]) -> F64 {
  var height = 0.0
  for shelf in shelves { height += shelf.height }
  height
}

fn fits(shelves: [Shelf], room: Bounds) -> Bool {
  height_of(shelves) <= room.height() and shelves.all(shelf => shelf.width <= room.width())
}
