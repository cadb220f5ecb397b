import test_tabs { css, wait }
import ../helpers { answer, guess, open_game, play }

with test_tabs

test "the chart doesn't give the answer away while the stack is being counted" {
  tab = open_game()
  tab.click("Show the first stack")
  guess(tab, 30)
  expect tab.count(css(".bar")) == 0 and tab.texts(css(".score")) == ["0 points"]
  wait(10s)
  expect tab.count(css(".bar")) == 1 and tab.texts(css(".score")) == ["100 points"]
}

test "the verdict comes with the third stack" {
  tab = open_game()
  play(tab, [15, 45])
  expect tab.texts(css(".verdict")) == ["Do you count just the skin?"]
  tab.click("Next stack")
  answer(tab, 50)
  expect tab.texts(css(".verdict")) == ["You count the skin"]
  expect tab.has_text(css(".evidence"), "allows for none of the hidden fruit")
}

test "a player who falls behind the larger stacks is told by how much" {
  tab = open_game()
  play(tab, [30, 84, 80, 136])
  expect tab.texts(css(".verdict")) == ["The inside outgrows you"]
  expect tab.texts(css(".evidence")) == [
    "You allow for 100% of the hidden fruit in the smaller stacks, but 40% of it in the larger ones.",
  ]
}

test "each of the other habits is told in its own words" {
  (guesses, verdict, share, advice) = each(
    ([23, 66, 80], "You sell the inside short", 50, "holds about seven times as much."),
    ([30, 84, 115], "You see right through them", 100, "The grocer would hire you."),
    ([15, 84, 230], "Some high, some low", 100, "Your misses cancel out, but they're wide."),
    ([37, 102, 150], "You imagine extra fruit", 150, "fills only about a third of its box."),
  )

  tab = open_game()
  play(tab, guesses)
  expect tab.texts(css(".verdict")) == [verdict]
  evidence = tab.texts(css(".evidence"))[0]
  expect evidence.starts_with("Your typical guess allows for {share}% of the hidden fruit.")
  expect evidence.ends_with(advice)
}

test "one slip after three exact guesses doesn't change the verdict, then or at the next stack" {
  tab = open_game()
  play(tab, [30, 84, 115, 22])
  expect tab.texts(css(".verdict")) == ["You see right through them"]
  expect tab.texts(css(".score")) == ["310 points"]
  expect tab.has_text(css(".evidence"), "Your typical guess allows for 100% of the hidden fruit.")

  tab.click("Next stack")
  answer(tab, 286)
  expect tab.texts(css(".verdict")) == ["You see right through them"]
  expect tab.texts(css(".score")) == ["410 points"]
}

test "one slip in either half doesn't make it seem that the inside outgrows the player" {
  (guesses, verdict, points, share) = each(
    ([30, 84, 11], "You see right through them", 209, 100),
    ([300, 66, 80, 160], "You sell the inside short", 229, 50),
  )

  tab = open_game()
  play(tab, guesses)
  expect tab.texts(css(".verdict")) == [verdict]
  expect tab.texts(css(".score")) == ["{points} points"]
  expect tab.has_text(
    css(".evidence"),
    "Your typical guess allows for {share}% of the hidden fruit.",
  )
}

test "two guesses that keep up and two that fall behind are a habit, after four stacks or five" {
  (guesses, points, large) = each(([30, 84, 80, 160], 341, 50), ([30, 84, 115, 160, 200], 441, 48))

  tab = open_game()
  play(tab, guesses)
  expect tab.texts(css(".verdict")) == ["The inside outgrows you"]
  expect tab.texts(css(".score")) == ["{points} points"]
  expect tab.texts(css(".evidence")) == [
    "You allow for 100% of the hidden fruit in the smaller stacks, but {large}% of it in the larger ones.",
  ]
}
