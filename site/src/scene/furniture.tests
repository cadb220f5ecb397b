import ../rules/shape { Form }

test "only a corner stack has a crate, whose sides meet one radius behind its first orange" {
  form = each(Form.all)
  slats = furniture_for(Shape { form, side: 9 }).slats
  expect slats.is_empty() == (form is :square | :triangle | :ridge)
  if slats.is_empty() { return }

  // Each side's lowest slat begins on the table, and runs straight along the bottom layer.
  for (is_shaded, x, y) in [(false, 19.2, -1.0), (true, -1.0, 19.2)] {
    lowest = slats.first_where(slat => slat.is_shaded == is_shaded) else panic("a side is missing")
    expect lowest.corners[..2]
      == [seen_at(:square, -1.0, -1.0, z: -1.0), seen_at(:square, x, y, z: -1.0)]
  }
}

// How high the sides stand where they meet, going by what's drawn. It's none if there's no crate.
fn rim_of(shape: Shape) -> F64? {
  (foot, one_up) = (seen_at(:square, -1.0, -1.0, z: 0.0), seen_at(:square, -1.0, -1.0, z: 1.0))
  corners = furniture_for(shape).slats.flat_map(slat => slat.corners)
  top = try corners.filter(corner => corner.x == foot.x).min_by(corner => corner.y)
  (foot.y - top.y) / (foot.y - one_up.y)
}

// Whether an orange would fit here, with any part of it below the crate's rim.
fn is_in_crate(shape: Shape, place: Place, rim: F64) -> Bool {
  center = shape.form.packing.center(place)
  center.x >= 0.0 and center.y >= 0.0 and center.z - 1.0 < rim
}

test "the largest wedge's crate doesn't wall in the empty space behind it" {
  shape = Shape { form: :wedge, side: 18 }
  behind = Place { layer: 4, row: -2, column: 3 }
  oranges = shape.places()
  expect not oranges.has(behind) and oranges.any(it => sight.hides_gap(:square, it, behind))
  expect not is_in_crate(shape, behind, rim_of(shape) else panic("a wedge has a crate"))
}
