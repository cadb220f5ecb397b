// Deals and counts every stack of every market. The proofs say nothing about a call that panics, so
// this shows that none does.
import parallel
import /site/src/rules/market { MarketNumber, Round, round_count }
import /site/src/rules/shape { Shape }
import /site/src/rules/stack { Stack }
import /site/src/scene/exhibit { Exhibit }

const market_count = 9999

fn check(stack: Stack, number: MarketNumber, round: Round) {
  if Exhibit(stack).outcome_of(1).total() != stack.oranges.size {
    panic("round {round} of market {number} is miscounted")
  }
}

// Returns how many of this round's stacks were partly sold.
fn deal(round: Round, numbers: [Int]) -> Int {
  var whole_shapes = Set<Shape>(), heaps = 0
  for number in numbers {
    stack = market.stack_for(number, round)
    if stack.oranges.size < stack.shape.places().size {
      heaps += 1
      check(stack, number, round)
    } else if not whole_shapes.has(stack.shape) {
      // A whole stack is the same in every market that has it.
      whole_shapes.add(stack.shape)
      check(stack, number, round)
    }
  }

  heaps
}

fn main() -> u8 {
  if MarketNumber.of(market_count + 1) is not none { panic("there are more markets to deal") }
  batches = List.filled_by(market_count, i => i + 1).chunks(500).list()
  var heaps = 0
  for round in 0..round_count {
    heaps += parallel.map(batches, batch => deal(round, batch)).sum()
  }

  Console.print("Dealt {market_count} markets, which had {heaps} partly sold heaps.")
  if heaps == 2 * market_count { 0 } else { 1 }
}
