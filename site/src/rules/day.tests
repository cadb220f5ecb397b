fn guessing(guess: Guess) -> Outcome {
  Outcome { form: :square, is_part_sold: false, seen: 49, hidden: 91, guess }
}

expect guessing(140).points() == 100
expect guessing(139).points() == 99
expect guessing(70).points() == 50
expect guessing(280).points() == 50
expect guessing(1).points() == 0

test "each round has one look and then one guess, and the day ends after ten" {
  var day = Day(Market { kind: :street, number: 5 })
  for round in 0..10 {
    expect day.round() == round
    expect not day.answer(guessing(140))
    expect day.look() and not day.look()
    expect day.answer(guessing(70))
  }

  expect day.round() is none and not day.look()
  expect day.points() == 500
}
