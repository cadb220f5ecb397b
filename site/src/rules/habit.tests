// These are guesses at square pyramids that hold 30, 91, 285 and 650 oranges, largest first.
fn guessing(guesses: [Int]) -> List<Outcome> {
  stacks = [(144, 506), (81, 204), (36, 55), (16, 14)]
  List.filled_by(guesses.size, i => Outcome {
    form: :square,
    is_part_sold: false,
    seen: stacks[i].0,
    hidden: stacks[i].1,
    guess: guesses[i],
  })
}

fn habit_of(guesses: [Int]) -> Habit? { reading_of(guessing(guesses))?.habit }

expect habit_of([]) is none
expect habit_of([650, 285]) is none
expect habit_of([650, 285, 91]) == :whole
expect habit_of([160, 100, 40, 20]) == :skin
expect habit_of([400, 180, 64, 23]) == :short
expect habit_of([1000, 400, 130, 45]) == :over
expect habit_of([1000, 170, 60, 40]) == :scattered

test "someone who keeps up with small stacks but not large ones has been outgrown" {
  // The guesses allow for 30, 50, 100 and 100 percent of the hidden fruit.
  expect reading_of(guessing([296, 183, 91, 30]))
    == Reading { habit: :outgrown, overall: 75, small: 100, large: 40 }
}

test "one wild guess doesn't change the reading" {
  expect habit_of([9999, 285, 91, 30]) == :whole
  expect habit_of([9999, 81, 36, 16]) == :skin
}
