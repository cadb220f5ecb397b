import ./ledger { day_with, history_of }

fn standings_after(guesses: [Int]) -> List<Standing> {
  entries = history_of([day_with(1, guesses)]).latest()
  Form.all.filter_map(form => standing_at(form, entries))
}

test "a shape's medians take in sold and whole stacks, and are rounded toward zero" {
  expect standings_after([100, 50, 40, 10, 200, 99, 100, 41, 39, 9999]) == [
    Standing { form: :square, stacks: 2, points: 99, share: 99 },
    Standing { form: :triangle, stacks: 2, points: 75, share: 58 },
    Standing { form: :ridge, stacks: 2, points: 40, share: 0 },
    Standing { form: :steps, stacks: 2, points: 24, share: -25 },
    Standing { form: :wedge, stacks: 2, points: 25, share: 8432 },
  ]
}

test "one bad day among three doesn't move a median" {
  days = [100, 10, 90].map(guess => day_with(guess, List.filled(10, guess)))
  expect standing_at(:ridge, history_of(days).latest())
    == Standing { form: :ridge, stacks: 6, points: 90, share: 83 }
}

fn fooled_by(guesses: [Int]) -> List<Form> {
  most_fooling(standings_after(guesses + guesses)).map(it => it.form)
}

expect fooled_by([100, 90, 50, 100, 100]) == [:ridge]
expect fooled_by([50, 200, 50, 50, 51]) == [:square, :triangle, :ridge, :steps]
expect fooled_by([50, 200, 50, 200, 50]) == []
expect most_fooling([]) == []
