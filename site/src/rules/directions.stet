// How the player can fill a ledger that shows nothing.
import ./day { Day }
import ./draw { numbers_to_draw }
import ./ledger { History }
import ./market { MarketNumber, round_count }

// A draw leaves out today's number, so it takes two if that's the only one left.
pub type Way = play_on | draw | draw_twice | none_left

pub fn way_to_fill(history: History, day: Day) -> Way {
  spec today = day.market().number
  claim (result == :play_on)
    == (day.market().kind == :wholesale
      and not history.aside.has(today)
      and history.ledger.has(today) == (day.outcomes.size == round_count))

  // Nobody is sent to draw a replay, or told to give up while a market is left.
  claim if result == :draw {
    every drawn in numbers_to_draw(history, today) {
      not history.ledger.has(drawn) and not history.aside.has(drawn)
    }
  }

  claim if result is :draw_twice | :none_left {
    every other: MarketNumber {
      (history.ledger.has(other) or history.aside.has(other))
        == (result == :none_left or other != today)
    }
  }

  // A finished day that's entered and doesn't show is only waiting for its last count to end.
  number = day.market().number
  is_entered = history.ledger.has(number)
  will_show = if day.round() is none { is_entered } else { not is_entered }
  if day.market().kind == :wholesale and will_show and not history.aside.has(number) {
    return :play_on
  }

  // A draw never mixes finished markets with fresh ones, so its first number speaks for all.
  if not history.has_finished(numbers_to_draw(history, number)[0]) { return :draw }
  if history.has_finished(number) { :none_left } else { :draw_twice }
}
