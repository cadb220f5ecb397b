// A lemma about starting afresh.
part of ledger

// Once a ledger's markets have all been set aside, it shows nothing. Nor does any of them show in
// whatever it later becomes.
pub proof fn stays_out(history: History, later: Ledger, withheld: MarketNumber?) {
  require every number: MarketNumber {
    if history.ledger.has(number) { history.aside.has(number) }
  }

  claim history.latest(withheld).is_empty()
  claim every entry in History { ..history, ledger: later }.latest(withheld) {
    not history.ledger.has(entry.number)
  }
}
