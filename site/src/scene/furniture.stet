// The mat under a stack, and the corner of a crate behind it. They're measured in oranges' radii.
import ../rules/place { Packing, Place, Position }
import ../rules/shape { Shape }
import ../rules/sight { Spot }
import ./geometry { Point }

// An orange's center is one radius above the table.
const table_level = -1.0

// A crate's rim has to be lower than the bottom of the third layer. That's the first layer with
// room for an orange behind it, and a side that reached it would wall in a hollow.
const slats_a_side = 2
const slat_height = 1.3
const slat_pitch = 1.5

pub data Furniture { mat: List<Point>, slats: List<Slat> }
pub data Slat { corners: List<Point>, is_shaded: Bool }

pub fn in_radii(spot: Spot) -> Point {
  Point { x: F64(spot.x), y: F64(spot.y) }.times(1.0 / F64(sight.radius))
}

fn seen_at(packing: Packing, x: F64, y: F64, z: F64 = table_level) -> Point {
  in_radii(sight.project(packing, Position { x, y, z }))
}

pub fn furniture_for(shape: Shape) -> Furniture {
  Furniture {
    mat: footprint(shape).map(((x, y)) => seen_at(shape.form.packing, x, y)),
    slats: if shape.form.is_in_corner() { crate_corner(shape) } else { [] },
  }
}

// The corners of the mat, as they'd be seen from above.
fn footprint(shape: Shape) -> List<(F64, F64)> {
  packing = shape.form.packing
  right = packing.center(Place { layer: 0, row: 0, column: shape.row_length(0, 0) - 1 }).x
  front = packing.center(Place { layer: 0, row: shape.rows_in(0) - 1, column: 0 }).y
  match shape.form {
    :triangle => [(-2.6, -1.5), (right + 2.6, -1.5), (right / 2.0, front + 3.0)]
    :wedge => [(-1.0, -1.0), (right + 3.2, -1.0), (-1.0, front + 3.2)]
    :steps => [(-1.0, -1.0), (right + 3.2, -1.0), (right + 3.2, front + 3.2), (-1.0, front + 3.2)]
    :square | :ridge => [
      (-1.5, -1.5),
      (right + 1.5, -1.5),
      (right + 1.5, front + 1.5),
      (-1.5, front + 1.5),
    ]
  }
}

// The two sides touch the bottom layer and bear no weight.
fn crate_corner(shape: Shape) -> List<Slat> {
  reach = 2.0 * F64(shape.side) + 1.2
  var slats = List<Slat>()
  for (x, y) in [(reach, -1.0), (-1.0, reach)] {
    for level in 0..slats_a_side {
      low = table_level + slat_pitch * F64(level)
      high = low + slat_height
      corners: List<Point> = [
        seen_at(:square, -1.0, -1.0, z: low),
        seen_at(:square, x, y, z: low),
        seen_at(:square, x, y, z: high),
        seen_at(:square, -1.0, -1.0, z: high),
      ]
      slats.push(Slat { corners, is_shaded: y > x })
    }
  }

  slats
}
