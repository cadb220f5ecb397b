import ./market { Market, MarketKind }

// Every stack shows 40 and hides 60. The shapes come in their own order, twice over.
fn day_with(number: MarketNumber, guesses: [Int], kind: MarketKind = :wholesale) -> Day {
  var day = Day(Market { kind, number })
  for round, guess in guesses {
    form = Form.all[round % 5]
    expect day.look()
    expect day.answer(Outcome { form, is_part_sold: round > 6, seen: 40, hidden: 60, guess })
  }

  day
}

fn ledger_of(days: [Day]) -> Ledger {
  var ledger = Ledger()
  for day in days { ledger.enter(day) }
  ledger
}

fn scores_in(entries: [Entry]) -> List<(Int, Int)> {
  entries.map(entry => (Int(entry.number), entry.score()))
}

fn standings_after(guesses: [Int]) -> List<Standing> {
  entries = ledger_of([day_with(1, guesses)]).latest(SetAside(), none)
  Form.all.filter_map(form => standing_at(form, entries))
}

data Visit { number: u8, is_street: Bool, is_finished: Bool, guess: u8 }

test "the ledger shows the latest twenty first finishes" (visits: List<Visit>, earlier: u8) {
  var ledger = Ledger(), model = List<(Int, Int)>()
  regular = List.filled_by(Int(earlier % 24), i => Visit {
    number: u8(i),
    is_street: false,
    is_finished: true,
    guess: 9,
  })

  for visit in regular + visits {
    (number, guess) = (Int(visit.number % 30) + 1, Int(visit.guess % 100) + 1)
    guesses = List.filled(if visit.is_finished { 10 } else { 9 }, guess)
    ledger.enter(day_with(number, guesses, if visit.is_street { :street } else { :wholesale }))
    if visit.is_finished and not visit.is_street and not model.any(it => it.0 == number) {
      model.push((number, 10 * guess))
    }
  }

  expect scores_in(ledger.latest(SetAside(), none)) == model[max(model.size - 20, 0)..]
  expect json.decode<Ledger>(json.encode(ledger)).latest(SetAside(), none)
    == ledger.latest(SetAside(), none)
}

test "while the newest entry is withheld, the twenty before it show" {
  ledger = ledger_of(List.filled_by(21, i => day_with(i + 1, List.filled(10, 100))))
  expect ledger.latest(SetAside(), 21).map(it => Int(it.number)) == List.filled_by(20, i => i + 1)
}

// A step that's none is a fresh start.
test "the ledger shows the latest twenty first finishes since the last fresh start" (
  steps: List<u8?>,
  later: u8,
) {
  var ledger = Ledger(), aside = SetAside(), finished = Set<Int>(), page = List<(Int, Int)>()
  for i, step in steps + List.filled_by(Int(later % 30), i => some(u8(i))) {
    if step is some(drawn) {
      (number, guess) = (Int(drawn % 40) + 1, i % 100 + 1)
      ledger.enter(day_with(number, List.filled(10, guess)))
      if not finished.has(number) { page.push((number, 10 * guess)) }
      finished.add(number)
    } else {
      aside.add_all(ledger)
      aside = json.decode<SetAside>(json.encode(aside))
      page.clear()
    }

    expect scores_in(ledger.latest(aside, none)) == page[max(page.size - 20, 0)..]
  }
}

test "withholding the first entry after a fresh start brings back no earlier one" {
  var ledger = ledger_of([day_with(1, List.filled(10, 50))]), aside = SetAside()
  aside.add_all(ledger)
  ledger.enter(day_with(2, List.filled(10, 100)))
  expect ledger.latest(aside, 2) == [] and scores_in(ledger.latest(aside, none)) == [(2, 1000)]
}

test "a shape's medians take in sold and whole stacks, and are rounded toward zero" {
  expect standings_after([100, 50, 40, 10, 200, 99, 100, 41, 39, 9999]) == [
    Standing { form: :square, stacks: 2, points: 99, share: 99 },
    Standing { form: :triangle, stacks: 2, points: 75, share: 58 },
    Standing { form: :ridge, stacks: 2, points: 40, share: 0 },
    Standing { form: :steps, stacks: 2, points: 24, share: -25 },
    Standing { form: :wedge, stacks: 2, points: 25, share: 8432 },
  ]
}

test "one bad day among three doesn't move a median" {
  days = [100, 10, 90].map(guess => day_with(guess, List.filled(10, guess)))
  expect standing_at(:ridge, ledger_of(days).latest(SetAside(), none))
    == Standing { form: :ridge, stacks: 6, points: 90, share: 83 }
}

fn fooled_by(guesses: [Int]) -> List<Form> {
  most_fooling(standings_after(guesses + guesses)).map(it => it.form)
}

expect fooled_by([100, 90, 50, 100, 100]) == [:ridge]
expect fooled_by([50, 200, 50, 50, 51]) == [:square, :triangle, :ridge, :steps]
expect fooled_by([50, 200, 50, 200, 50]) == []
expect most_fooling([]) == []

test "a drawn number is never today's, and is a fresh one for as long as there is one" {
  days = List.filled_by(9999, i => day_with(i + 1, List.filled(10, 9999)))
  var ledger = ledger_of(days[1..9998])
  expect ledger.numbers_to_draw(SetAside(), 5) == [1, 9999]
    and ledger.numbers_to_draw(SetAside(), 1) == [9999]

  ledger.enter(days[0])
  expect ledger.numbers_to_draw(SetAside(), 9999) == List.filled_by(9998, i => i + 1)

  // A browser keeps about five million characters for a site.
  expect json.encode(ledger).size < 3_600_000
}
