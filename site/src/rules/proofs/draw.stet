// A lemma about what comes of a draw.
part of draw

// Nobody is dealt a market whose finish won't be listed, while there's `another` still to finish.
pub proof fn draw_is_not_wasted(
  history: History,
  today: MarketNumber,
  another: MarketNumber,
  day: Day,
) {
  require another != today and not history.ledger.has(another) and not history.aside.has(another)
  require day.market().kind == :wholesale and day.outcomes.size == round_count
  claim if numbers_to_draw(history, today).has(day.market().number) {
    if is_filled_by(history, day) returns is_shown { is_shown }
  }
}

// Whether entering this day would put it at the end of the entries that are shown. Only the lemma
// above calls it, but a spec function can't call `enter`.
fn is_filled_by(history: History, day: Day) -> Bool {
  number = day.market().number
  var later = history
  later.ledger.enter(day)
  not history.ledger.has(number) and later.latest().last()?.number == number
}
