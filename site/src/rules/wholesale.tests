fn stacks_at(number: MarketNumber) -> List<Stack> {
  List.filled_by(round_count, round => stack_for(number, round))
}

// test/every_market.stet checks the same of all the others.
test "a wholesale day keeps its limits" {
  day = stacks_at(each(1, 7, 9999))
  for form in Form.all { expect day.count(stack => stack.shape.form == form) == 2 }
  for stack in day[..4] {
    expect stack.gaps().is_empty() and not stack.shape.form.is_in_corner()
  }

  heaps = day.filter(stack => not stack.gaps().is_empty())
  expect heaps.size == 3
  for heap in heaps {
    expect heap.gaps().size <= heap.oranges.size <= 9 * heap.gaps().size
  }

  sizes = day.map(stack => stack.oranges.size).sorted()
  expect Set.of(sizes).size == 10
  expect 30 <= sizes[0] and sizes[1] < 100 and 600 < sizes[8] and sizes[9] <= 1000
}

test "a lot's size is that of the stack that's built from it" {
  number = each(2, 3)
  expect lots_for(number).map(lot => lot.size())
    == stacks_at(number).map(stack => stack.oranges.size)
}

test is_varied {
  [30, 99, 601, 1000]           => true
  [30, 100, 601, 1000]          => false
  [30, 99, 600, 1000]           => false
  [30, 99, 120, 601, 120, 1000] => false
}
