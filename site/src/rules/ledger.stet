// The ledger has the first finish of each wholesale market, and says which shapes fool the player.
import json { Json }
import ./day { Day, Outcome }
import ./habit { inside_percent, is_middle, median }
import ./market { MarketNumber, round_count }
import ./shape { Form }

const shown_count = 20

type Points = Int where 0 <= it <= 100

// How one guess went. `share` is the percentage of the hidden fruit that it allowed for.
pub data Mark { form: Form, points: Points, share: Int }

// The names are short so that a browser has room for every market's marks.
pub Mark is Json {
  form as "f"
  points as "p"
  share as "s"
}

fn mark_for(outcome: Outcome) -> Mark {
  Mark { form: outcome.form, points: outcome.points(), share: inside_percent(outcome) }
}

pub data Entry { key number: MarketNumber, marks: List<Mark> }

pub fn Entry.score(self) -> Int { @marks.sum(mark => mark.points) }

// The entries are in the order that they were made in, and only `enter` can touch them.
pub type Ledger { entries: Map<MarketNumber, List<Mark>> }
pub Ledger is Json

pub fn Ledger.new() -> Ledger { Ledger { entries: Map() } }

pub fn Ledger.has(self, number: MarketNumber) -> Bool { @entries.has(number) }

// Whether this day belongs in the ledger, and isn't there yet.
pub fn Ledger.awaits(self, day: Day) -> Bool {
  day.market().kind == :wholesale and day.round() is none and not @has(day.market().number)
}

pub fn Ledger.enter(edit self, day: Day) {
  spec number = day.market().number
  spec is_due = day.market().kind == :wholesale
    and day.outcomes.size == round_count
    and not (old @entries).has(number)

  claim if is_due {
    @entries.keys() == (old @entries).keys() + [number]
      and @entries[number] == day.outcomes.map(mark_for)
      and @entries[number].sum(mark => mark.points) == day.points()
  } else {
    identical(self, old self)
  }

  // Whatever is played, no entry is ever lost or changed.
  claim every earlier, marks in old @entries { @entries.get(earlier) == marks }

  if @awaits(day) { @entries[day.market().number] = day.outcomes.map(mark_for) }
}

// The markets that were entered before the player last started afresh. Their entries stay in the
// ledger, unseen, so that a replay still isn't taken for a first finish.
pub type SetAside { numbers: Set<MarketNumber> }
pub SetAside is Json

pub fn SetAside.new() -> SetAside { SetAside { numbers: Set() } }

pub fn SetAside.has(self, number: MarketNumber) -> Bool { @numbers.has(number) }

pub fn SetAside.add_all(edit self, ledger: Ledger) {
  claim every number: MarketNumber {
    @has(number) == ((old self).has(number) or ledger.has(number))
  }

  for number, _ in ledger.entries { @numbers.add(number) }
}

// The entries that are shown, oldest first. `withheld` is a market whose last count is still going.
pub fn Ledger.latest(self, aside: SetAside, withheld: MarketNumber?) -> List<Entry> {
  spec known = @entries.keys().filter(number => withheld != number and not aside.has(number))
  claim result.map(entry => entry.number) == known[max(known.size - 20, 0)..]
  claim every entry in result { @entries.get(entry.number) == entry.marks }

  numbers = @entries.keys().filter(number => withheld != number and not aside.has(number))
  numbers[max(numbers.size - shown_count, 0)..].map(number => Entry {
    number,
    marks: @entries[number],
  })
}

// Once a ledger's markets have all been set aside, it shows nothing. Nor does any of them show in
// whatever it later becomes.
pub proof fn stays_out(ledger: Ledger, aside: SetAside, later: Ledger, withheld: MarketNumber?) {
  require every number: MarketNumber {
    if ledger.has(number) { aside.has(number) }
  }

  claim ledger.latest(aside, withheld).is_empty()
  claim every entry in later.latest(aside, withheld) { not ledger.has(entry.number) }
}

// Whether a finish of that market would be a replay. What's set aside can outlast a ledger that's
// spoiled, and an entry for it would never show.
pub fn Ledger.is_used(self, aside: SetAside, number: MarketNumber) -> Bool {
  @has(number) or aside.has(number)
}

// The numbers that a new wholesale market is drawn from.
pub fn Ledger.numbers_to_draw(self, aside: SetAside, today: MarketNumber) -> List<MarketNumber> {
  claim not result.is_empty() and not result.has(today)

  spec has_fresh = any number: MarketNumber {
    number != today and not @has(number) and not aside.has(number)
  }

  claim every number: MarketNumber {
    result.has(number)
      == (number != today and not (has_fresh and (@has(number) or aside.has(number))))
  }

  numbers = List.filled_by(9999, i => MarketNumber(i + 1))
  prove every number: MarketNumber { numbers[number - 1] == number }
  others = numbers.filter(number => number != today)
  fresh = others.filter(number => not @is_used(aside, number))
  if fresh.is_empty() { others } else { fresh }
}

// Nobody is dealt a market whose finish won't be listed, while there's `another` still to finish.
pub proof fn draw_is_not_wasted(
  ledger: Ledger,
  aside: SetAside,
  today: MarketNumber,
  another: MarketNumber,
  day: Day,
) {
  require another != today and not ledger.has(another) and not aside.has(another)
  require day.market().kind == :wholesale and day.outcomes.size == round_count
  claim if ledger.numbers_to_draw(aside, today).has(day.market().number) {
    if ledger.is_filled_by(aside, day) returns is_shown { is_shown }
  }
}

// Whether entering this day would put it at the end of the entries that are shown. Only the lemma
// above calls it, but a spec function can't call `enter`.
fn Ledger.is_filled_by(self, aside: SetAside, day: Day) -> Bool {
  var later = self
  later.enter(day)
  not @has(day.market().number) and later.latest(aside, none).last()?.number == day.market().number
}

// How the player can fill a ledger that shows nothing. A draw leaves out today's number, so it
// takes two if that's the only one left.
pub type Way = play_on | draw | draw_twice | none_left

pub fn Ledger.way_to_fill(self, aside: SetAside, day: Day) -> Way {
  spec today = day.market().number
  claim (result == :play_on)
    == (day.market().kind == :wholesale
      and not aside.has(today)
      and @has(today) == (day.outcomes.size == round_count))

  // Nobody is sent to draw a replay, or told to give up while a market is left.
  claim if result == :draw {
    every drawn in @numbers_to_draw(aside, today) { not @has(drawn) and not aside.has(drawn) }
  }

  claim if result is :draw_twice | :none_left {
    every other: MarketNumber {
      (@has(other) or aside.has(other)) == (result == :none_left or other != today)
    }
  }

  // A finished day that's entered and doesn't show is only waiting for its last count to end.
  number = day.market().number
  will_show = if day.round() is none { @has(number) } else { not @has(number) }
  if day.market().kind == :wholesale and will_show and not aside.has(number) { return :play_on }
  if not @is_used(aside, @numbers_to_draw(aside, number)[0]) { return :draw }
  if @is_used(aside, number) { :none_left } else { :draw_twice }
}

// How the player does at one shape, sold or whole. `points` and `share` are medians.
pub data Standing { form: Form, stacks: Int, points: Int, share: Int }

// It's none if no stack of that shape was guessed.
pub fn standing_at(form: Form, entries: [Entry]) -> Standing? {
  spec guessed = entries.flat_map(entry => entry.marks).filter(mark => mark.form == form)
  claim (result is none) == guessed.is_empty()
  claim if result is some(standing) {
    standing.form == form
      and standing.stacks == guessed.size
      and is_middle(standing.points, guessed.map(mark => mark.points))
      and is_middle(standing.share, guessed.map(mark => mark.share))
  }

  marks = entries.flat_map(entry => entry.marks).filter(mark => mark.form == form)
  if marks.is_empty() { return none }
  Standing {
    form,
    stacks: marks.size,
    points: median(marks.map(mark => mark.points)),
    share: median(marks.map(mark => mark.share)),
  }
}

// The shapes that fool the player most. There are none if they all tie.
pub fn most_fooling(standings: [Standing]) -> List<Standing> {
  claim every it: Standing {
    result.has(it)
      == (standings.has(it)
        and standings.all(other => other.points >= it.points)
        and standings.any(other => other.points > it.points))
  }

  lowest = standings.map(it => it.points).min() else return []
  if standings.all(it => it.points == lowest) { return [] }
  standings.filter(it => it.points == lowest)
}
