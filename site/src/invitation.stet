// A link such as "/?market=7" or "/?wholesale=7" invites someone to play the same ten stacks as
// whoever sent it.
import browser
import router
import widgets/dialog
import ./game/draws
import ./game/today
import ./rules/day { Day }
import ./rules/market { Market, MarketKind, MarketNumber }
import ./views/words

fn linked_market(kind: MarketKind) -> Market? {
  Market { kind, number: try MarketNumber.of(try (try router.query(kind.word)).to_int()) }
}

// Follows the link that the page was opened by, if there was one.
pub fn accept() {
  linked = linked_market(:street) else linked_market(:wholesale) else return

  // The link is used once, so that a reload doesn't lead back to it from a later market.
  router.replace("/")
  await go_to(linked, "Play {words.name_of(linked)}?")
}

pub fn go_to_new_market(kind: MarketKind) {
  await go_to(draws.other_market(kind), "Go to a new market?")
}

// Another tab may move on while the question is open. It's then asked again, about the newer day.
fn go_to(next: Market, question: Str) {
  while today.market != next {
    known = today.day
    if not await may_leave(question) { return }
    today.begin(next, known)
  }
}

// Asks before a day is thrown away, from its first guess until its receipt shows.
fn may_leave(question: Str) -> Bool {
  if today.day.outcomes.is_empty() or today.is_closed { return true }
  today.pause_look()
  is_leaving = await dialog.confirm(
    question,
    detail: "Your guesses at {words.name_of(today.market)} will be lost.",
    accept: "Leave this market",
    decline: "Stay",
  )

  if not is_leaving { today.resume_look() }
  is_leaving
}

pub fn challenge_for(day: Day) -> Text {
  link = "{window.origin}/?{day.market().kind.word}={day.market().number}"
  "I scored {day.points()} at Count the Hidden Oranges. Can you beat it? {link}"
}
