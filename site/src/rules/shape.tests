test "the pyramids and the ridge hold what the cannonball formulas say" {
  side: u8 = each(1, 2, 5, 13)
  n = Int(side)
  expect Shape { form: :square, side }.places().size == n * (n + 1) * (2 * n + 1) / 6
  expect Shape { form: :triangle, side }.places().size == n * (n + 1) * (n + 2) / 6
  length = n + 4
  expect Shape { form: :ridge, side, stretch: 4 }.places().size
    == n * (n + 1) * (3 * length - n + 1) / 6
}

expect Shape { form: :steps, side: 7 }.places().size == 49 + 25 + 9 + 1
expect Shape { form: :steps, side: 6 }.places().size == 36 + 16 + 4
expect Shape { form: :wedge, side: 7 }.places().size == 28 + 15 + 6 + 1

test "a corner stack's peak is twice as near the corner as its table's middle is" {
  shape = Shape { form: :steps, side: 9 }
  peak = shape.places().keys().max_by(place => place.layer) else panic("the shape is empty")
  middle = Place { layer: 0, row: 4, column: 4 }
  expect Packing.square.center(peak).x * 2.0 == Packing.square.center(middle).x
}
