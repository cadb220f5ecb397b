// Deals and counts every stack of every market. The proofs say nothing about a call that panics, so
// this shows that none does. It also shows that each market still deals what it always has.
import crc
import parallel
import /site/src/rules/day { Outcome }
import /site/src/rules/market { MarketNumber, round_count }
import /site/src/rules/shape { Shape }
import /site/src/scene/exhibit { Exhibit }

const market_count = 9999

// Links, saved days and best scores all rely on a market's stacks staying as they are.
const street_checksum = 4291331412

// Returns the outcomes of a day at each of these markets.
fn deal(numbers: [Int]) -> List<List<Outcome>> {
  // A whole stack is the same in every market that has it.
  var whole_stacks = Map<Shape, Outcome>()
  numbers.map(number => List.filled_by(round_count, round => {
    stack = market.stack_for(number, round)
    outcome = if stack.gaps().is_empty() {
      whole_stacks.get_or_insert_by(stack.shape, () => Exhibit(stack).outcome_of(1))
    } else {
      Exhibit(stack).outcome_of(1)
    }

    if outcome.total() != stack.oranges.size {
      panic("round {round} of market {number} is miscounted")
    }

    outcome
  }))
}

fn checksum_of(days: [List<Outcome>]) -> u32 {
  var checksum: u32 = 0
  for day in days {
    for it in day {
      checksum = crc.crc32(checksum, "{it.form.name} {it.seen} {it.hidden},")
    }
  }

  checksum
}

fn main() -> u8 {
  if MarketNumber.of(market_count + 1) is not none { panic("there are more markets to deal") }
  batches = List.filled_by(market_count, i => i + 1).chunks(500).list()
  days = parallel.map(batches, batch => deal(batch)).flat_map(batch => batch)
  heaps = days.sum(day => day.count(it => it.is_part_sold))
  checksum = checksum_of(days)
  Console.print(
    "Dealt {days.size} markets, with {heaps} partly sold heaps and checksum {checksum}."
  )
  if heaps == 2 * market_count and checksum == street_checksum { 0 } else { 1 }
}
