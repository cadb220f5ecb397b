fn pyramid(side: u8) -> Stack { Stack(Shape { form: :square, side }) }

test "an orange can't be sold until the one on top of it has gone, nor sold twice" {
  var stack = pyramid(2)
  front = Place { layer: 0, row: 1, column: 1 }
  expect not stack.sell(front)
  expect stack.sell(Place { layer: 1, row: 0, column: 0 })
  expect stack.sell(front)
  expect not stack.sell(front)
  expect stack.oranges.size == 3
}

test "an orange that holds nothing up still can't be sold from behind the stack" {
  var stack = pyramid(3)
  expect stack.sell(Place { layer: 2, row: 0, column: 0 })
  expect stack.sell(Place { layer: 1, row: 0, column: 0 })
  behind = Place { layer: 0, row: 0, column: 0 }
  expect not stack.packing().loads(behind).any(load => stack.oranges.has(load))
  expect not stack.sell(behind)
}

test "a place outside the stack can't be sold" {
  var stack = pyramid(3)
  expect not stack.sell(Place { layer: 3, row: 0, column: 0 })
  expect stack.oranges.size == 14
}
