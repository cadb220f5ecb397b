import ./market { Market, MarketKind }

// Every stack shows 40 and hides 60. The shapes come in their own order, twice over.
pub fn day_with(number: MarketNumber, guesses: [Int], kind: MarketKind = :wholesale) -> Day {
  var day = Day(Market { kind, number })
  for round, guess in guesses {
    form = Form.all[round % 5]
    expect day.look()
    expect day.answer(Outcome { form, is_part_sold: round > 6, seen: 40, hidden: 60, guess })
  }

  day
}

pub fn history_of(days: [Day]) -> History {
  var ledger = Ledger()
  for day in days { ledger.enter(day) }
  History { ledger, aside: SetAside() }
}

fn scores_in(entries: [Entry]) -> List<(Int, Int)> {
  entries.map(entry => (Int(entry.number), entry.score()))
}

data Visit { number: u8, is_street: Bool, is_finished: Bool, guess: u8 }

test "the ledger shows the latest twenty first finishes" (visits: List<Visit>, earlier: u8) {
  var history = history_of([]), model = List<(Int, Int)>()
  regular = List.filled_by(Int(earlier % 24), i => Visit {
    number: u8(i),
    is_street: false,
    is_finished: true,
    guess: 9,
  })

  for visit in regular + visits {
    (number, guess) = (Int(visit.number % 30) + 1, Int(visit.guess % 100) + 1)
    guesses = List.filled(if visit.is_finished { 10 } else { 9 }, guess)
    history.ledger.enter(
      day_with(number, guesses, if visit.is_street { :street } else { :wholesale })
    )
    if visit.is_finished and not visit.is_street and not model.any(it => it.0 == number) {
      model.push((number, 10 * guess))
    }
  }

  expect scores_in(history.latest()) == model[max(model.size - 20, 0)..]
  reloaded = History { ..history, ledger: json.decode<Ledger>(json.encode(history.ledger)) }
  expect reloaded.latest() == history.latest()
}

test "while the newest entry is withheld, the twenty before it show" {
  history = history_of(List.filled_by(21, i => day_with(i + 1, List.filled(10, 100))))
  expect history.latest(21).map(it => Int(it.number)) == List.filled_by(20, i => i + 1)
}

// A step that's none is a fresh start.
test "the ledger shows the latest twenty first finishes since the last fresh start" (
  steps: List<u8?>,
  later: u8,
) {
  var history = history_of([]), finished = Set<Int>(), page = List<(Int, Int)>()
  for i, step in steps + List.filled_by(Int(later % 30), i => some(u8(i))) {
    if step is some(drawn) {
      (number, guess) = (Int(drawn % 40) + 1, i % 100 + 1)
      history.ledger.enter(day_with(number, List.filled(10, guess)))
      if not finished.has(number) { page.push((number, 10 * guess)) }
      finished.add(number)
    } else {
      history.aside.add_all(history.ledger)
      history.aside = json.decode<SetAside>(json.encode(history.aside))
      page.clear()
    }

    expect scores_in(history.latest()) == page[max(page.size - 20, 0)..]
  }
}

test "withholding the first entry after a fresh start brings back no earlier one" {
  var history = history_of([day_with(1, List.filled(10, 50))])
  history.aside.add_all(history.ledger)
  history.ledger.enter(day_with(2, List.filled(10, 100)))
  expect history.latest(2) == [] and scores_in(history.latest()) == [(2, 1000)]
}
