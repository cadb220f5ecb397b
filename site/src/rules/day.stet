// The player's way through a market: one look at each stack, and then one guess.
import json { Json }
import ./market { Market, MarketKind, MarketNumber, Round, round_count }
import ./shape { Form }

pub type Guess = Int where 1 <= it <= 9999, "Guess a whole number from 1 to 9999."

// Every stack at the market shows some fruit and hides some.
type Amount = Int where 1 <= it <= 9999

// How one round went.
pub data Outcome { form: Form, is_part_sold: Bool, seen: Amount, hidden: Amount, guess: Guess }
pub Outcome is Json

pub fn Outcome.total(self) -> Int { @seen + @hidden }

// A guess earns the percentage that the smaller of it and the answer is of the larger, so half the
// answer scores the same as double.
pub fn Outcome.points(self) -> Int {
  claim 0 <= result <= 100
  claim (result == 100) == (@guess == @total())

  spec smaller = min(@guess, @seen + @hidden)
  spec larger = max(@guess, @seen + @hidden)
  claim result * larger <= 100 * smaller < (result + 1) * larger

  100 * min(@guess, @total()) / max(@guess, @total())
}

// A guess that's nearer the answer, from the same side, never scores less.
pub proof fn nearer_is_no_worse(far: Outcome, near: Outcome) {
  require far.total() == near.total()
  require far.guess <= near.guess <= near.total() or near.total() <= near.guess <= far.guess
  claim near.points() >= far.points()
}

pub type Day {
  number: MarketNumber,
  kind: MarketKind = :street,
  pub readonly outcomes: List<Outcome>,
  pub readonly has_looked: Bool,
}
  claim @outcomes.size <= round_count
  claim if @has_looked { @outcomes.size < round_count }

pub Day is Json { number as "market" }

pub fn Day.new(market: Market) -> Day {
  Day { number: market.number, kind: market.kind, outcomes: [], has_looked: false }
}

pub fn Day.market(self) -> Market { Market { kind: @kind, number: @number } }

// The round that's still to be guessed, or none once the day is over.
pub fn Day.round(self) -> Round? { Round.of(@outcomes.size) }

pub fn Day.points(self) -> Int {
  claim 0 <= result <= 100 * @outcomes.size

  @outcomes.sum(outcome => outcome.points())
}

// Uses up this round's look. Returns false if there isn't one to use.
pub fn Day.look(edit self) -> Bool {
  claim result == (not old @has_looked and @outcomes.size < round_count)
  claim identical(self, Day { ..old self, has_looked: old @has_looked or result })

  if @has_looked or @round() is none { return false }
  @has_looked = true
  true
}

// Records a guess at the stack that's been looked at. Returns false if there's no such stack.
pub fn Day.answer(edit self, outcome: Outcome) -> Bool {
  claim result == old @has_looked
  claim @outcomes == if result { old @outcomes + [outcome] } else { old @outcomes }
  claim not @has_looked and @market() == old @market()
  claim @points() == old @points() + if result { outcome.points() } else { 0 }

  if not @has_looked { return false }
  @outcomes.push(outcome)
  @has_looked = false
  true
}
