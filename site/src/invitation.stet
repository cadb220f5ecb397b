// A link such as "/?market=7" invites someone to play the same ten stacks as whoever sent it.
import browser
import router
import widgets/dialog
import ./game
import ./rules/day { Day }
import ./rules/market { MarketNumber }

fn linked_market() -> MarketNumber? { MarketNumber.of(try (try router.query("market")).to_int()) }

// Follows the link that the page was opened by, if there was one.
pub fn accept() {
  number = linked_market() else return

  // The link is used once, so that a reload doesn't lead back to it from a later market.
  router.replace("/")
  if number != game.day.market and await may_leave_for("Play market {number}?") {
    game.begin_day(number)
  }
}

// Asks before a day that's under way is thrown away.
pub fn may_leave_for(question: Str) -> Bool {
  if game.day.outcomes.is_empty() or game.day.round() is none { return true }
  await dialog.confirm(
    question,
    detail: "Your guesses at market {game.day.market} will be lost.",
    accept: "Leave this market",
    decline: "Stay",
  )
}

pub fn challenge_for(day: Day) -> Text {
  link = "{window.origin}/?market={day.market}"
  "I scored {day.points()} at Count the Hidden Oranges. Can you beat it? {link}"
}
