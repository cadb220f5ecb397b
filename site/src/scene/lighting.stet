// Shades each orange by the neighbors that stand between it and the lamp, so that a stack's faces
// and the scoops that customers have left are easy to make out.
import ../rules/place { Place, Position }
import ../rules/stack { Stack }

// 0 is in full light.
pub type Shade = Int where 0 <= it <= darkest
pub const darkest = 3

// The lamp is above the player's left shoulder. This points at it, and is about one unit long.
const lamp = Position { x: -0.42, y: 0.66, z: 0.62 }

pub fn shade_of(stack: Stack, place: Place) -> Shade {
  here = stack.packing().center(place)
  var blocked = 0.0
  for layer in place.layer..=place.layer + 1 {
    for row in place.row - 1..=place.row + 1 {
      for column in place.column - 1..=place.column + 1 {
        other = Place { layer, row, column }
        if stack.oranges.has(other) { blocked += shadow(here, stack.packing().center(other)) }
      }
    }
  }

  ((blocked - 0.25) * 2.2).to_int_clamped(0, darkest)
}

// An orange that touches this one casts more shadow the more directly it's toward the lamp.
fn shadow(here: Position, other: Position) -> F64 {
  (x, y, z) = (other.x - here.x, other.y - here.y, other.z - here.z)
  if x * x + y * y + z * z > 4.1 { return 0.0 }
  max((x * lamp.x + y * lamp.y + z * lamp.z) / 2.0, 0.0).powi(2)
}
