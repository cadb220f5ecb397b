import json
import ./ledger { day_with, history_of }

test "a drawn number is never today's, and is a fresh one for as long as there is one" {
  days = List.filled_by(9999, i => day_with(i + 1, List.filled(10, 9999)))
  var history = history_of(days[1..9998])
  expect numbers_to_draw(history, 5) == [1, 9999] and numbers_to_draw(history, 1) == [9999]

  history.ledger.enter(days[0])
  expect numbers_to_draw(history, 9999) == List.filled_by(9998, i => i + 1)

  // A browser keeps about five million characters for a site.
  expect json.encode(history.ledger).size < 3_600_000
}
