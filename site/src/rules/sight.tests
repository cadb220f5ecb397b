const middle = Place { layer: 2, row: 3, column: 3 }

test "an orange's disc is where its center projects to" {
  packing = each(Packing.square, Packing.triangular)
  place = Place { layer: 7, row: 4, column: 9 }
  (stepped, exact) = (disc_at(packing, place).center, project(packing, packing.center(place)))
  expect (stepped.x - exact.x).abs() <= 10 and (stepped.y - exact.y).abs() <= 10
}

test "a gap is hidden by the orange above and in front of it, but not by one behind it" {
  expect hides_gap(:square, Place { layer: 3, row: 3, column: 3 }, middle)
  expect not hides_gap(:square, Place { layer: 2, row: 2, column: 2 }, middle)
  expect not hides_gap(:square, Place { layer: 1, row: 3, column: 3 }, middle)
}
