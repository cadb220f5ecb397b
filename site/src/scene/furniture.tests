import ../rules/shape { Form }

test "only a corner stack has a crate, whose sides meet one radius behind its first orange" {
  form = each(Form.all)
  slats = furniture_for(Shape { form, side: 9 }).slats
  expect slats.is_empty() == (form is :square | :triangle | :ridge)
  if slats.is_empty() { return }

  // Each side's lowest slat begins on the table, and runs straight along the bottom layer.
  for (is_shaded, x, y) in [(false, 19.2, -1.0), (true, -1.0, 19.2)] {
    lowest = slats.first_where(slat => slat.is_shaded == is_shaded) else panic("a side is missing")
    expect lowest.corners[..2]
      == [seen_at(:square, -1.0, -1.0, z: -1.0), seen_at(:square, x, y, z: -1.0)]
  }
}
