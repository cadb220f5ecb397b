// Deals and counts every stack of every market. The proofs say nothing about a call that panics, so
// this shows that none does. It also checks the rules that are about all the markets together.
import crc
import parallel
import /site/src/rules/day { Outcome }
import /site/src/rules/dealer
import /site/src/rules/market { Market, MarketKind, MarketNumber, round_count }
import /site/src/rules/shape { Form, Shape }
import /site/src/rules/stack { Stack }
import /site/src/scene/exhibit { Exhibit }
import ./legibility

const market_count = 9999

// Links, saved days and the ledger all rely on a market's stacks staying as they are.
table checksum_for(kind: MarketKind) -> u32 {
  :street    => 4291331412
  :wholesale => 3638947572
}

// A stack's count, and how many oranges had been sold from it.
data Dealt { outcome: Outcome, sold: Int }

fn count(stack: Stack) -> Dealt {
  exhibit = Exhibit(stack)
  if not legibility.is_legible_aloft(exhibit) { panic("a lifted stack is too crowded to read") }
  if not legibility.is_legible_laid_out(exhibit) { panic("a count is too crowded to read") }
  outcome = exhibit.outcome_of(1)
  if outcome.total() != stack.oranges.size { panic("a stack is miscounted") }
  Dealt { outcome, sold: stack.gaps().size }
}

fn deal(kind: MarketKind, numbers: [Int]) -> List<List<Dealt>> {
  // A whole stack is the same in every market that has it.
  var whole_stacks = Map<Shape, Dealt>()
  numbers.map(number => List.filled_by(round_count, round => {
    stack = dealer.stack_for(Market { kind, number }, round)
    if not stack.gaps().is_empty() { return count(stack) }
    whole_stacks.get_or_insert_by(stack.shape, () => count(stack))
  }))
}

fn checksum_of(days: [List<Dealt>]) -> u32 {
  var checksum: u32 = 0
  for day in days {
    for it in day.map(dealt => dealt.outcome) {
      checksum = crc.crc32(checksum, "{it.form.name} {it.seen} {it.hidden},")
    }
  }

  checksum
}

fn keeps_limits(kind: MarketKind, day: [Dealt]) -> Bool {
  heaps = day.filter(it => it.sold > 0)
  if kind == :street { return heaps.size == 2 }

  sizes = day.map(it => it.outcome.total()).sorted()
  Form.all.all(form => day.count(it => it.outcome.form == form) == 2)
    and day[..4].all(it => it.sold == 0 and not it.outcome.form.is_in_corner())
    and heaps.size == 3
    and heaps.all(it => it.sold <= it.outcome.total() <= 9 * it.sold)
    and Set.of(sizes).size == 10
    and 30 <= sizes[0]
    and sizes[1] < 100
    and 600 < sizes[8]
    and sizes[9] <= 1000
}

// What a player can go by without looking: the stack's number and its heading, and how many small
// and large stacks the day still owes. That's more than README.md promises.
data Clues { round: Int, form: Form, is_part_sold: Bool, small_owed: Int, large_owed: Int }

// The average score of someone who makes the best possible guess for each set of clues.
fn blind_score(days: [List<Dealt>]) -> F64 {
  var groups = Map<Clues, List<Outcome>>()
  for day in days {
    for round, dealt in day {
      clues = Clues {
        round,
        form: dealt.outcome.form,
        is_part_sold: dealt.outcome.is_part_sold,
        small_owed: max(2 - day[..round].count(it => it.outcome.total() < 100), 0),
        large_owed: max(2 - day[..round].count(it => it.outcome.total() > 600), 0),
      }

      groups.get_or_insert(clues, []).push(dealt.outcome)
    }
  }

  F64(parallel.map(groups.values(), group => most_points(group)).sum()) / F64(days.size)
}

// A guess above the largest stack is further from them all.
fn most_points(outcomes: [Outcome]) -> Int {
  var most = 0
  for guess in 1..=1000 {
    most = max(most, outcomes.sum(it => Outcome { ..it, guess }.points()))
  }

  most
}

fn check(kind: MarketKind) -> Bool {
  batches = List.filled_by(market_count, i => i + 1).chunks(500).list()
  days = parallel.map(batches, batch => deal(kind, batch)).flat_map(batch => batch)
  faults = days.count(day => not keeps_limits(kind, day))
  (checksum, blind) = (checksum_of(days), blind_score(days))
  Console.print("Dealt {days.size} {kind.name} markets, of which {faults} broke a limit.")
  Console.print("Their checksum is {checksum}, and guessing blind earns {blind.to_fixed(1)}.")

  // The street markets are known to be easy to guess, which shows that the measure works.
  is_as_expected = if kind == :wholesale { blind <= 600.0 } else { blind >= 850.0 }
  faults == 0 and checksum == checksum_for(kind) and is_as_expected
}

fn main() -> u8 {
  if MarketNumber.of(market_count + 1) is not none { panic("there are more markets to deal") }
  if MarketKind.all.all(check) { 0 } else { 1 }
}
