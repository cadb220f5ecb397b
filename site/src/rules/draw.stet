// Which numbers a new wholesale market is drawn from.
import ./day { Day }
import ./ledger { History }
import ./market { MarketNumber, round_count }

part proofs/draw

// They're the numbers that the player has yet to finish, or all of them if there's no such number.
// Either way, today's is left out.
pub fn numbers_to_draw(history: History, today: MarketNumber) -> List<MarketNumber> {
  claim not result.is_empty() and not result.has(today)

  spec has_fresh = any number: MarketNumber {
    number != today and not history.ledger.has(number) and not history.aside.has(number)
  }

  claim every number: MarketNumber {
    result.has(number)
      == (number != today
        and not (has_fresh and (history.ledger.has(number) or history.aside.has(number))))
  }

  numbers = List.filled_by(9999, i => MarketNumber(i + 1))
  prove every number: MarketNumber { numbers[number - 1] == number }
  others = numbers.filter(number => number != today)
  fresh = others.filter(number => not history.has_finished(number))
  if fresh.is_empty() { others } else { fresh }
}
