const middle = Place { layer: 2, row: 3, column: 3 }

test "an orange's disc is where its center projects to" {
  packing = each(Packing.square, Packing.triangular)
  place = Place { layer: 7, row: 4, column: 9 }
  (stepped, exact) = (disc_at(packing, place).center, project(packing, packing.center(place)))
  expect (stepped.x - exact.x).abs() <= 10 and (stepped.y - exact.y).abs() <= 10
}

test "a gap is hidden by the orange above and in front of it, but not by one behind it" {
  expect hides_gap(:square, Place { layer: 3, row: 3, column: 3 }, middle)
  expect not hides_gap(:square, Place { layer: 2, row: 2, column: 2 }, middle)
  expect not hides_gap(:square, Place { layer: 1, row: 3, column: 3 }, middle)
}

// These two are 1.10 and 1.22 radii from the gap's middle in the picture. Neither covers it.
test "an orange in front hides a gap if it comes within 1.2 radii of its middle" {
  expect hides_gap(:square, Place { layer: 3, row: 5, column: 4 }, middle)
  expect not hides_gap(:square, Place { layer: 4, row: 4, column: 4 }, middle)
}

// A circle that's moved by a tenth of its radius uncovers 6% of one behind it, and by a quarter,
// 16%.
test "a sliver of an orange counts as hidden, and a crescent as in view, on whichever side" {
  (x, y) = each((1, 0), (-1, 0), (0, 1), (0, -1))
  orange = Disc { layer: 0, center: Spot { x: 0, y: 0 } }
  for (shift, is_seen) in [(100, false), (250, true)] {
    cover = Disc { layer: 1, center: Spot { x: x * shift, y: y * shift } }
    expect orange.is_in_view([orange, cover]) == is_seen
  }
}
