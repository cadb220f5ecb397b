// Draws the next market's number at random.
import ../rules/draw { numbers_to_draw }
import ../rules/market { Market, MarketKind, MarketNumber, random_number }
import ./bookkeeping
import ./today

// A market of that kind, with any number but today's.
pub fn other_market(kind: MarketKind) -> Market {
  number = match kind {
    :street => street_number()
    :wholesale => wholesale_number()
  }

  Market { kind, number }
}

fn street_number() -> MarketNumber {
  var number = random_number()
  while number == today.market.number { number = random_number() }
  number
}

fn wholesale_number() -> MarketNumber {
  bookkeeping.catch_up()
  numbers = bookkeeping.consult(history => numbers_to_draw(history, today.market.number))
  numbers[Random.below(numbers.size)]
}
