// Deals a stack from a market of either kind.
import ./market { Market, Round }
import ./stack { Stack }
import ./street
import ./wholesale

pub fn stack_for(market: Market, round: Round) -> Stack {
  // So it shows some fruit and hides some, and an Outcome has room for its count.
  claim result.is_tall() and result.oranges.size <= 9999

  // Each kind's own limits hold too.
  claim if market.kind == :street { identical(result, street.stack_for(market.number, round)) }
  claim if market.kind == :wholesale {
    identical(result, wholesale.stack_for(market.number, round))
  }

  match market.kind {
    :street => street.stack_for(market.number, round)
    :wholesale => wholesale.stack_for(market.number, round)
  }
}
