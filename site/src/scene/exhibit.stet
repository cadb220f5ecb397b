// A stack that's been counted and made ready to draw. It's measured in oranges' radii.
import ../rules/count { Count, Layer }
import ../rules/place { Place }
import ../rules/shape { Shape }
import ../rules/sight
import ../rules/stack { Stack }
import ./furniture { Furniture, in_radii }
import ./geometry { Bounds, Point, bounds_of }
import ./lighting { Shade }
import ./timeline { Pose }

pub type Kind = seen | hidden | gap

// An orange, or the gap that one left. `flat` is where it is when its layer is seen from above.
pub data Fruit { kind: Kind, standing: Point, flat: Point, stalk: Point, shade: Shade }

pub fn Fruit.at(self, spread: F64) -> Point { @standing.toward(@flat, spread) }

// One layer. Its fruit is in the order that it's drawn in, from the back to the front.
pub data Slice { fruit: List<Fruit>, count: Count, standing: Bounds, flat: Bounds }

pub data Exhibit {
  shape: Shape,
  slices: List<Slice>,
  count: Count,
  sold: Int,
  furniture: Furniture,
}

pub fn Exhibit.new(stack: Stack) -> Exhibit {
  // This is the answer that the player is given.
  claim result.count.total() == stack.oranges.size

  layers = count.layers_of(stack)
  Exhibit {
    shape: stack.shape,
    slices: layers.map(layer => slice_of(stack, layer)),
    count: count.count_of(layers),
    sold: stack.gaps().size,
    furniture: furniture.furniture_for(stack.shape),
  }
}

// The number of layers above this one.
pub fn Exhibit.depth_of(self, height: Int) -> Int { @slices.size - 1 - height }

// The layers that have been counted so far, from the top down.
pub fn Exhibit.counted_in(self, pose: Pose) -> List<Count> {
  var counts = List<Count>()
  for height, slice in reverse @slices {
    if pose.is_counted(@depth_of(height)) { counts.push(slice.count) }
  }

  counts
}

fn slice_of(stack: Stack, layer: Layer) -> Slice {
  var fruit = layer.seen.map(place => fruit_at(stack, place, :seen))
    + layer.hidden.map(place => fruit_at(stack, place, :hidden))
    + layer.gaps.map(place => fruit_at(stack, place, :gap))
  fruit.sort_with((a, b) => a.standing.y < b.standing.y)
  Slice {
    standing: bounds_of(
      fruit.filter(each => each.kind != :gap).map(each => each.standing),
      margin: 1.0,
    ),
    flat: bounds_of(fruit.map(each => each.flat), margin: 1.0),
    count: Count { seen: layer.seen.size, hidden: layer.hidden.size },
    fruit,
  }
}

fn fruit_at(stack: Stack, place: Place, kind: Kind) -> Fruit {
  // Each stalk points its own way, so that the fruit doesn't look stamped out.
  tilt = F64((place.layer * 53 + place.row * place.row * 29 + place.column * 71) % 130) - 65.0
  stalk = Point { x: tilt.to_radians().sin(), y: -tilt.to_radians().cos() }.times(0.58)
  standing = in_radii(sight.disc_at(stack.packing(), place).center)
  center = stack.packing().center(place)
  flat = Point { x: center.x, y: center.y }
  Fruit { kind, standing, flat, stalk, shade: lighting.shade_of(stack, place) }
}
