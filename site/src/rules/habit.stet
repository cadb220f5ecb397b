// Reads a player's guesses for a habit. Do they count a stack's skin, and forget its inside?
import ./day { Outcome }

pub const rounds_needed = 3

// A guess keeps up with a stack if it allows for this percentage of the hidden fruit, or more.
const keeps_up = 70

pub type Habit = skin | outgrown | short | whole | scattered | over

// Each figure is a median of `inside_percent`. `small` and `large` are for the smaller and the
// larger half of the stacks.
pub data Reading { habit: Habit, overall: Int, small: Int, large: Int }

// How much of the hidden fruit a guess allows for. It's 0 for a guess of just the fruit in view,
// and 100 for the exact answer.
pub fn inside_percent(outcome: Outcome) -> Int {
  claim if outcome.guess == outcome.total() { result == 100 }
  claim if outcome.guess <= outcome.seen { result <= 0 }
  claim if outcome.guess <= outcome.total() { result <= 100 }
  claim if outcome.guess >= outcome.total() { result >= 100 }

  // In between and beyond, it's less than one percent from the true share.
  spec allowed_for = outcome.guess - outcome.seen
  claim (result - 1) * outcome.hidden < 100 * allowed_for < (result + 1) * outcome.hidden

  100 * (outcome.guess - outcome.seen) / outcome.hidden
}

// What each guess allows for, from the smallest stack to the largest.
fn percents_by_size(outcomes: [Outcome]) -> List<Int> {
  claim is_permutation(result, outcomes.map(inside_percent))
  claim result.count(it => it != 100) <= outcomes.count(it => it.guess != it.total())
  claim result.count(it => it < 70)
    == outcomes.count(it => 100 * (it.guess - it.seen) < 70 * it.hidden)
  claim result.count(it => it >= 70)
    == outcomes.count(it => 100 * (it.guess - it.seen) >= 70 * it.hidden)

  claim if outcomes.all(it => it.guess <= it.seen) { result.all(it => it <= 0) }
  claim if outcomes.all(it => it.guess <= it.total()) { result.all(it => it <= 100) }
  claim if outcomes.all(it => it.guess >= it.total()) { result.all(it => it >= 100) }

  outcomes.sorted_by(it => it.total()).map(inside_percent)
}

// The verdicts' limits, as README.md gives them. `percents` are in order of size, and `points` is
// what the median guess earned.
spec fn is_earned(reading: Reading, percents: [Int], points: Int) -> Bool {
  half = percents.size / 2
  falls_behind = reading.small >= 70
    and reading.large <= 69
    and reading.large <= reading.small - 20
    and percents[..half].count(percent => percent >= 70) >= 2
    and percents[percents.size - half..].count(percent => percent <= 69) >= 2

  match reading.habit {
    :skin => reading.overall <= 25
    :over => reading.overall >= 126
    :outgrown => 26 <= reading.overall <= 125 and falls_behind
    :short => 26 <= reading.overall <= 79 and not falls_behind
    :scattered => 80 <= reading.overall <= 125 and not falls_behind and points <= 79
    :whole => 80 <= reading.overall <= 125 and not falls_behind and points >= 80
  }
}

pub fn reading_of(outcomes: [Outcome]) -> Reading? {
  claim (result is none) == (outcomes.size < 3)
  claim if result is some(reading) {
    is_earned(reading, percents_by_size(outcomes), median(outcomes.map(it => it.points())))
  }

  claim if result is some(reading) { is_middle(reading.overall, outcomes.map(inside_percent)) }

  // Someone who's always right, or wrong just once by any amount, is never told that they have a
  // fault.
  claim if result is some(reading) and outcomes.count(it => it.guess != it.total()) <= 1 {
    reading.habit == :whole
  }

  // Nobody is told that the inside outgrows them for one low guess, or for one high one.
  claim if result is some(reading) and reading.habit == :outgrown {
    outcomes.count(it => 100 * (it.guess - it.seen) < 70 * it.hidden) >= 2
      and outcomes.count(it => 100 * (it.guess - it.seen) >= 70 * it.hidden) >= 2
  }

  // Someone who never guesses more than was in view is always told that they count the skin.
  claim if result is some(reading) and outcomes.all(it => it.guess <= it.seen) {
    reading.habit == :skin
  }

  // Someone who never guesses too many is never told that they imagine fruit.
  claim if result is some(reading) and outcomes.all(it => it.guess <= it.total()) {
    reading.habit != :over
  }

  // Someone who never guesses too few is never told that they miss any of the inside.
  claim if result is some(reading) and outcomes.all(it => it.guess >= it.total()) {
    reading.habit is not :skin | :short | :outgrown
  }

  if outcomes.size < rounds_needed { return none }
  percents = percents_by_size(outcomes)
  half = percents.size / 2
  (smaller, larger) = (percents[..half], percents[percents.size - half..])
  (overall, small, large) = (median(percents), median(smaller), median(larger))
  points = median(outcomes.map(it => it.points()))

  // One slip spoils only one score and one percentage, and a half has no guess that the day hasn't.
  prove outcomes.map(it => it.points()).count(it => it != 100)
    <= outcomes.count(it => it.guess != it.total())
  prove larger.count(it => it < 70) <= percents.count(it => it < 70)
  prove smaller.count(it => it >= 70) <= percents.count(it => it >= 70)
  prove larger.count(it => it < 70) <= percents.count(it => it != 100)

  // Until there are six stacks, one slip can decide a half's median. It takes two to make a habit.
  is_repeated = smaller.count(it => it >= keeps_up) >= 2 and larger.count(it => it < keeps_up) >= 2
  Reading { habit: habit_for(overall, small, large, is_repeated, points), overall, small, large }
}

fn habit_for(overall: Int, small: Int, large: Int, is_repeated: Bool, points: Int) -> Habit {
  if overall <= 25 { return :skin }
  if overall > 125 { return :over }
  if is_repeated and small >= keeps_up and large < keeps_up and small - large >= 20 {
    return :outgrown
  }

  if overall < 80 { return :short }
  if points < 80 { :scattered } else { :whole }
}

// At least half of the numbers are that low, and at least half are that high.
pub spec fn is_middle(middle: Int, numbers: [Int]) -> Bool {
  2 * numbers.count(number => number <= middle) >= numbers.size
    and 2 * numbers.count(number => number >= middle) >= numbers.size
}

pub fn median(numbers: [Int]) -> Int {
  require not numbers.is_empty()
  claim numbers.any(number => number <= result) and numbers.any(number => number >= result)
  claim is_middle(result, numbers)

  // An exact guess has 100 for its percentage and its points, and one slip can't move the median.
  claim if numbers.size >= 3 and numbers.count(number => number != 100) <= 1 { result == 100 }

  sorted = numbers.sorted()
  (sorted[(sorted.size - 1) / 2] + sorted[sorted.size / 2]) / 2
}
