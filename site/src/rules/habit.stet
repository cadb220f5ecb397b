// Reads a player's guesses for a habit. Do they count a stack's skin, and forget its inside?
import ./day { Outcome }

pub const rounds_needed = 3

pub type Habit = skin | outgrown | short | whole | scattered | over

// Each figure is a median of `inside_percent`, so that one wild guess doesn't decide it. `small`
// and `large` are for the smaller and the larger half of the stacks.
pub data Reading { habit: Habit, overall: Int, small: Int, large: Int }

// How much of the hidden fruit a guess allows for. It's 0 for a guess of just the fruit in view,
// and 100 for the exact answer.
pub fn inside_percent(outcome: Outcome) -> Int {
  claim if outcome.guess == outcome.total() { result == 100 }
  claim if outcome.guess <= outcome.seen { result <= 0 }

  100 * (outcome.guess - outcome.seen) / outcome.hidden
}

pub fn reading_of(outcomes: [Outcome]) -> Reading? {
  claim (result is none) == (outcomes.size < rounds_needed)

  // Someone who's always right is never told that they have a fault.
  claim if result is some(reading) and outcomes.all(it => it.guess == it.total()) {
    reading.habit == :whole
  }

  // Someone who never guesses more than was in view is always told that they count the skin.
  claim if result is some(reading) and outcomes.all(it => it.guess <= it.seen) {
    reading.habit == :skin
  }

  if outcomes.size < rounds_needed { return none }
  percents = outcomes.sorted_by(it => it.total()).map(inside_percent)
  prove if outcomes.all(it => it.guess == it.total()) { percents.all(percent => percent == 100) }

  half = percents.size / 2
  overall = median(percents)
  (small, large) = (median(percents[..half]), median(percents[percents.size - half..]))
  points = median(outcomes.map(it => it.points()))
  Reading { habit: habit_for(overall, small, large, points), overall, small, large }
}

fn habit_for(overall: Int, small: Int, large: Int, points: Int) -> Habit {
  if overall <= 25 { return :skin }
  if overall > 125 { return :over }
  if small >= 70 and large < 70 and small - large >= 20 { return :outgrown }
  if overall < 80 { return :short }
  if points < 80 { :scattered } else { :whole }
}

fn median(numbers: [Int]) -> Int {
  require not numbers.is_empty()
  claim numbers.any(number => number <= result) and numbers.any(number => number >= result)

  sorted = numbers.sorted()
  (sorted[(sorted.size - 1) / 2] + sorted[sorted.size / 2]) / 2
}
