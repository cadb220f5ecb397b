// The ledger has the first finish of each wholesale market, and a fresh start sets its entries
// aside.
import json { Json }
import ./day { Day, Outcome }
import ./habit { inside_percent }
import ./market { MarketNumber, round_count }
import ./shape { Form }

part proofs/ledger

const shown_count = 20

type Points = Int where 0 <= it <= 100

// How one guess went. `share` is the percentage of the hidden fruit that it allowed for.
pub data Mark { form: Form, points: Points, share: Int }

// The names are short so that a browser has room for every market's marks.
pub Mark is Json {
  form as "f"
  points as "p"
  share as "s"
}

fn mark_for(outcome: Outcome) -> Mark {
  Mark { form: outcome.form, points: outcome.points(), share: inside_percent(outcome) }
}

pub data Entry { key number: MarketNumber, marks: List<Mark> }

pub fn Entry.score(self) -> Int { @marks.sum(mark => mark.points) }

// The entries are in the order that they were made in, and only `enter` can touch them.
pub type Ledger { entries: Map<MarketNumber, List<Mark>> }
pub Ledger is Json

pub fn Ledger.new() -> Ledger { Ledger { entries: Map() } }

pub fn Ledger.has(self, number: MarketNumber) -> Bool { @entries.has(number) }

// Whether this day belongs in the ledger, and isn't there yet.
pub fn Ledger.awaits(self, day: Day) -> Bool {
  day.market().kind == :wholesale and day.round() is none and not @has(day.market().number)
}

pub fn Ledger.enter(edit self, day: Day) {
  spec number = day.market().number
  spec is_due = day.market().kind == :wholesale
    and day.outcomes.size == round_count
    and not (old @entries).has(number)

  claim if is_due {
    @entries.keys() == (old @entries).keys() + [number]
      and @entries[number] == day.outcomes.map(mark_for)
      and @entries[number].sum(mark => mark.points) == day.points()
  } else {
    identical(self, old self)
  }

  // Whatever is played, no entry is ever lost or changed.
  claim every earlier, marks in old @entries { @entries.get(earlier) == marks }

  if @awaits(day) { @entries[day.market().number] = day.outcomes.map(mark_for) }
}

// The markets that were entered before the player last started afresh. Their entries stay in the
// ledger, unseen, so that a replay still isn't taken for a first finish.
pub type SetAside { numbers: Set<MarketNumber> }
pub SetAside is Json

pub fn SetAside.new() -> SetAside { SetAside { numbers: Set() } }

pub fn SetAside.has(self, number: MarketNumber) -> Bool { @numbers.has(number) }

pub fn SetAside.add_all(edit self, ledger: Ledger) {
  claim every number: MarketNumber {
    @has(number) == ((old self).has(number) or ledger.has(number))
  }

  for number, _ in ledger.entries { @numbers.add(number) }
}

// All that the player has finished. Its two halves are saved apart, so either can outlast the
// other, and neither tells the whole story alone.
pub data History { ledger: Ledger, aside: SetAside }

// Whether another finish of that market would be a replay. A number that's set aside counts even if
// a spoiled ledger has lost its entry, since a new entry for it would never show.
pub fn History.has_finished(self, number: MarketNumber) -> Bool {
  @ledger.has(number) or @aside.has(number)
}

// The entries that are shown, oldest first. `withheld` is a market whose last count is still going.
pub fn History.latest(self, withheld: MarketNumber? = none) -> List<Entry> {
  spec known =
    @ledger.entries.keys().filter(number => withheld != number and not @aside.has(number))
  claim result.map(entry => entry.number) == known[max(known.size - 20, 0)..]
  claim every entry in result { @ledger.entries.get(entry.number) == entry.marks }

  numbers = @ledger.entries.keys().filter(number => withheld != number and not @aside.has(number))
  numbers[max(numbers.size - shown_count, 0)..].map(number => Entry {
    number,
    marks: @ledger.entries[number],
  })
}
