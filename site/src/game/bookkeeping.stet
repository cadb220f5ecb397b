// The ledger's upkeep: saving it, entering today in it, and starting it afresh. Its page tests are
// in ../ledger_tests.
import storage
import ../rules/directions
import ../rules/ledger { History, Ledger, SetAside }
import ../rules/market { Market }
import ./today

// The ledger is saved apart from the day, so that it outlasts a day that's spoiled, or that's saved
// by a tab with an older version of the page.
live ledger = storage.slot("ledger", Ledger())

// This is saved apart from the ledger in turn, since an older page would drop it from there.
live aside = storage.slot("set-aside", SetAside())

// Answers a question about the two together. With a full ledger, it's measurably slower to return
// the History, or to keep it in a live value.
internal fn consult<Answer: Owned>(question: fn(History) -> Answer) -> Answer {
  question(History { ledger: @ledger.value, aside: @aside.value })
}

// A day doesn't show in the ledger until its last count has ended.
live is_being_entered =
  today.phase == :counting and today.market.kind == :wholesale and not today.is_replay

live withheld = if @is_being_entered { some(today.market.number) } else { none }

pub live entries = consult(history => history.latest(@withheld))
pub live way_to_fill = consult(history => directions.way_to_fill(history, today.day))

// A tab that was asleep may not have heard of another's entry, or of its fresh start.
internal fn catch_up() {
  @ledger.read_again()
  @aside.read_again()
}

// Whether it's a wholesale market that's in the ledger, or is set aside.
internal fn has_finished(market: Market) -> Bool {
  if market.kind != :wholesale { return false }
  catch_up()
  consult(history => history.has_finished(market.number))
}

// Enters today in the ledger, if it's due there.
internal fn enter_today() {
  day = today.day
  if not today.is_replay and @ledger.value.awaits(day) { @ledger.change(it => it.enter(day)) }
}

// The last visit may have saved its tenth guess, and then failed to save the ledger.
task enter_saved_day { enter_today() }

// Sets aside every day that's been finished, even one whose entry this tab has yet to hear of, or
// that another tab failed to save.
pub fn start_afresh() {
  @ledger.read_again()
  enter_today()
  entered = @ledger.value
  @aside.change(it => it.add_all(entered))
}
