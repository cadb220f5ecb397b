test "the pyramids and the ridge hold what the cannonball formulas say" {
  side: u8 = each(1, 2, 5, 13)
  n = Int(side)
  expect Shape { form: :square, side }.places().size == n * (n + 1) * (2 * n + 1) / 6
  expect Shape { form: :triangle, side }.places().size == n * (n + 1) * (n + 2) / 6
  length = n + 4
  expect Shape { form: :ridge, side, stretch: 4 }.places().size
    == n * (n + 1) * (3 * length - n + 1) / 6
}

expect Shape { form: :steps, side: 7 }.places().size == 49 + 25 + 9 + 1
expect Shape { form: :steps, side: 6 }.places().size == 36 + 16 + 4
expect Shape { form: :wedge, side: 7 }.places().size == 28 + 15 + 6 + 1

test "a corner stack's peak is twice as near the corner as its table's middle is" {
  shape = Shape { form: :steps, side: 9 }
  peak = shape.places().keys().max_by(place => place.layer) else panic("the shape is empty")
  middle = Place { layer: 0, row: 4, column: 4 }
  expect Packing.square.center(peak).x * 2.0 == Packing.square.center(middle).x
}

// The crate's sides are one radius behind the middle of the bottom layer's first orange.
test "each layer of a corner stack stands half an orange further from the crate than the last" {
  places = Shape { form: each(Form.steps, Form.wedge), side: 18 }.places().keys()
  expect places.map(place => place.layer).max() == 8
  for layer in 0..=8 {
    centers = places.filter(it => it.layer == layer).map(it => Packing.square.center(it))
    expect centers.all(it => it.x >= F64(layer) and it.y >= F64(layer))
    expect centers.any(it => it.x == F64(layer) and it.y == F64(layer))
  }
}
