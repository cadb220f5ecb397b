import random
import ../rules/customers
import ../rules/shape { Form }
import ../rules/stack { Stack }

test "only a corner stack has a crate, whose sides meet one radius behind its first orange" {
  form = each(Form.all)
  slats = furniture_for(Shape { form, side: 9 }).slats
  expect slats.is_empty() == (form is :square | :triangle | :ridge)
  if slats.is_empty() { return }

  // Each side's lowest slat begins on the table, and runs straight along the bottom layer.
  for (is_shaded, x, y) in [(false, 19.2, -1.0), (true, -1.0, 19.2)] {
    lowest = slats.first_where(slat => slat.is_shaded == is_shaded) else panic("a side is missing")
    expect lowest.corners[..2]
      == [seen_at(:square, -1.0, -1.0, z: -1.0), seen_at(:square, x, y, z: -1.0)]
  }
}

// How high the sides stand where they meet, going by what's drawn. It's none if there's no crate.
fn rim_of(shape: Shape) -> F64? {
  (foot, one_up) = (seen_at(:square, -1.0, -1.0, z: 0.0), seen_at(:square, -1.0, -1.0, z: 1.0))
  corners = furniture_for(shape).slats.flat_map(slat => slat.corners)
  top = try corners.filter(corner => corner.x == foot.x).min_by(corner => corner.y)
  (foot.y - top.y) / (foot.y - one_up.y)
}

// Whether an orange would fit here, with any part of it below the crate's rim.
fn is_in_crate(shape: Shape, place: Place, rim: F64) -> Bool {
  center = shape.form.packing.center(place)
  center.x >= 0.0 and center.y >= 0.0 and center.z - 1.0 < rim
}

test "a large wedge's crate doesn't wall in the empty space behind it" {
  shape = Shape { form: :wedge, side: 18 }
  behind = Place { layer: 4, row: -2, column: 3 }
  oranges = shape.places()
  expect not oranges.has(behind) and oranges.any(it => sight.hides_gap(:square, it, behind))
  expect not is_in_crate(shape, behind, rim_of(shape) else panic("a wedge has a crate"))
}

// A player takes a crate to be full, except where they can see that it isn't.
test "wherever a crate has room for an orange, there's either an orange or a gap that shows" {
  shape = Shape { form: each(Form.all), side: u8(each(3..=21)) }
  rim = rim_of(shape) else return
  var stack = Stack(shape), rng = random.new(shape.side)
  customers.serve(edit stack, each(0, 30, 60), edit rng)

  side = Int(shape.side)
  for layer in 0..side {
    for row in -side..=side {
      for column in -side..=side {
        place = Place { layer, row, column }
        if is_in_crate(shape, place, rim) and not stack.oranges.has(place) {
          expect not stack.oranges.any(orange => sight.hides_gap(stack.packing(), orange, place))
        }
      }
    }
  }
}
