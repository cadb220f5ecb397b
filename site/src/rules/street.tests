import ./count { count_of, layers_of }
import ./market { round_count }

fn stacks_at(number: MarketNumber) -> List<Stack> {
  List.filled_by(round_count, round => stack_for(number, round))
}

test "a day has every kind of base, and only its later stacks are cornered or partly sold" {
  day = stacks_at(each(1, 2, 500, 9999))
  for form in Form.all { expect day.any(stack => stack.shape.form == form) }
  for stack in day[..4] {
    expect stack.gaps().is_empty() and not stack.shape.form.is_in_corner()
  }

  expect day.count(stack => not stack.gaps().is_empty()) == 2
}

test "every stack hides some fruit, the first is small, and the last is mostly hidden" {
  counts = stacks_at(each(3, 77, 4242)).map(stack => count_of(layers_of(stack)))
  expect counts.all(count => count.hidden > 0)
  expect counts[0].total() <= 55
  expect counts[9].hidden > 2 * counts[9].seen
}

test "a market's number decides its stacks" {
  sizes = stacks_at(12).map(stack => stack.oranges.size)
  expect stacks_at(12).map(stack => stack.oranges.size) == sizes
  expect stacks_at(13).map(stack => stack.oranges.size) != sizes
}
