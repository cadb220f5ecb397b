// These are guesses at square pyramids that hold 30, 91, 285 and 650 oranges, largest first.
fn guessing(guesses: [Int]) -> List<Outcome> {
  stacks = [(144, 506), (81, 204), (36, 55), (16, 14)]
  List.filled_by(guesses.size, i => Outcome {
    form: :square,
    is_part_sold: false,
    seen: stacks[i].0,
    hidden: stacks[i].1,
    guess: guesses[i],
  })
}

fn habit_of(guesses: [Int]) -> Habit? { reading_of(guessing(guesses))?.habit }

expect habit_of([]) is none
expect habit_of([650, 285]) is none
expect habit_of([650, 285, 91]) == :whole
expect habit_of([160, 100, 40, 20]) == :skin
expect habit_of([400, 180, 64, 23]) == :short
expect habit_of([1000, 400, 130, 45]) == :over
expect habit_of([1000, 170, 60, 40]) == :scattered

test "someone who keeps up with small stacks but not large ones has been outgrown" {
  // The guesses allow for 30, 50, 100 and 100 percent of the hidden fruit.
  expect reading_of(guessing([296, 183, 91, 30]))
    == Reading { habit: :outgrown, overall: 75, small: 100, large: 40 }
}

test "one wild guess doesn't change the reading" {
  expect habit_of([9999, 285, 91, 30]) == :whole
  expect habit_of([9999, 81, 36, 16]) == :skin
}

// Each pair of rows stands on the two sides of one of README.md's limits.
test habit_for {
  25, 25, 25, true, 50    => :skin
  26, 26, 26, true, 50    => :short
  79, 79, 79, true, 90    => :short
  80, 80, 80, true, 90    => :whole
  125, 125, 125, true, 90 => :whole
  126, 126, 126, true, 90 => :over
  100, 100, 100, true, 79 => :scattered
  100, 100, 100, true, 80 => :whole
  50, 69, 30, true, 60    => :short
  50, 70, 30, true, 60    => :outgrown
  85, 100, 69, true, 90   => :outgrown
  85, 100, 70, true, 90   => :whole
  70, 79, 60, true, 80    => :short
  70, 80, 60, true, 80    => :outgrown
  25, 100, -50, true, 50  => :skin
  26, 100, -48, true, 50  => :outgrown
  125, 190, 60, true, 60  => :outgrown
  126, 192, 60, true, 60  => :over
  75, 100, 50, true, 80   => :outgrown
  75, 100, 50, false, 80  => :short
}

fn outcome_of(seen: Int, hidden: Int, guess: Int) -> Outcome {
  Outcome { form: :square, is_part_sold: false, seen, hidden, guess }
}

// Of these 140 oranges, 91 are hidden. A percentage is rounded toward zero.
expect inside_percent(outcome_of(49, 91, 72)) == 25
expect inside_percent(outcome_of(49, 91, 73)) == 26
expect inside_percent(outcome_of(49, 91, 231)) == 200
expect inside_percent(outcome_of(49, 91, 40)) == -9

test "with an odd number of stacks, the middle one is in neither half" {
  // By size, the guesses allow for 100, 81, 200, 30 and 10 percent of the hidden fruit.
  outcomes = [
    outcome_of(50, 400, 170), outcome_of(50, 100, 150), outcome_of(50, 500, 100),
    outcome_of(50, 300, 650), outcome_of(50, 200, 212),
  ]
  expect reading_of(outcomes) == Reading { habit: :outgrown, overall: 81, small: 90, large: 20 }
}

test "of two stacks that hold as many, the one that came first counts as the smaller" {
  outcomes = [outcome_of(50, 100, 150), outcome_of(50, 100, 100), outcome_of(50, 100, 80)]
  expect reading_of(outcomes) == Reading { habit: :short, overall: 50, small: 100, large: 30 }
}

// The stacks get larger, and each guess allows for this percentage of the hidden fruit.
fn habit_allowing(percents: [Int]) -> Habit? {
  outcomes = List.filled_by(percents.size, i => outcome_of(50 + i, 100, 50 + i + percents[i]))
  reading_of(outcomes)?.habit
}

// Being outgrown takes two guesses in each half, and the middle stack's is in neither.
test habit_allowing {
  [100, 50, 0]             => :short
  [100, 70, 69, 0]         => :outgrown
  [100, 69, 69, 0]         => :short
  [100, 70, 70, 0]         => :short
  [100, 70, 100, 69, 0]    => :outgrown
  [100, 69, 100, 69, 0]    => :short
  [100, 70, 0, 70, 0]      => :short
  [100, 100, 100, 100, 0]  => :whole
  [100, 70, 0, 100, 50, 0] => :outgrown
}

// README.md's table, for stacks that get larger. `guesses_needed` is for each half.
fn plain_habit(percents: [Int], points: Int, guesses_needed: Int) -> Habit {
  (smaller, larger) = (percents[..percents.size / 2], percents.reversed()[..percents.size / 2])
  (overall, small, large) = (plain_median(percents), plain_median(smaller), plain_median(larger))
  is_outgrown = small >= 70
    and large < 70
    and large <= small - 20
    and smaller.filter(percent => percent >= 70).size >= guesses_needed
    and larger.filter(percent => percent < 70).size >= guesses_needed
  match overall {
    _ if overall <= 25 => :skin
    _ if overall > 125 => :over
    _ if is_outgrown => :outgrown
    _ if overall < 80 => :short
    _ if points < 80 => :scattered
    else => :whole
  }
}

test "the verdict follows the table, and from six stacks on the halves' medians are enough" {
  (stacks, choices) = (each(3..=8), [0, 69, 70, 180])
  for pick in 0..choices.size.pow(stacks) {
    percents = List.filled_by(stacks, i => choices[pick / choices.size.pow(i) % choices.size])
    points = plain_median(
      List.filled_by(stacks, i => outcome_of(50 + i, 100, 50 + i + percents[i]).points())
    )
    habit = habit_allowing(percents)
    expect habit == plain_habit(percents, points, 2)
    if stacks >= 6 { expect habit == plain_habit(percents, points, 0) }
  }
}

// Strikes out the highest and the lowest until one or two are left.
fn plain_median(take numbers: List<Int>) -> Int {
  while numbers.size > 2 {
    numbers.remove(numbers.find(numbers.max() else 0) else 0)
    numbers.remove(numbers.find(numbers.min() else 0) else 0)
  }

  numbers.sum() / numbers.size
}

// A stack with this many hundreds hidden, and a guess that allows for this percentage of them.
data Turn { hundreds: u8, percent: u8 } where 1 <= hundreds <= 6

test "the figures are the medians of all the stacks, the smaller half and the larger half" (
  turns: List<Turn>,
) {
  if turns.size < 3 { return }
  outcomes =
    turns.map(it => outcome_of(40, 100 * Int(it.hundreds), 40 + Int(it.hundreds) * it.percent))
  var percents = List<Int>()
  for hundreds in 1..=6 {
    percents.extend(turns.filter(it => it.hundreds == hundreds).map(it => Int(it.percent)))
  }

  reading = reading_of(outcomes) else panic("there are enough stacks")
  half = turns.size / 2
  expect reading.overall == plain_median(percents)
  expect reading.small == plain_median(percents[..half])
  expect reading.large == plain_median(percents.reversed()[..half])
}
