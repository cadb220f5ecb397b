import test_tabs { css }
import ../helpers { answer, open_game, play }

with test_tabs

test "after a reload, the panel welcomes the player back to the next stack" {
  tab = open_game()
  play(tab, [30, 84, 45, 100])
  expect tab.texts(css(".score")) == ["284 points"]
  expect tab.texts(css(".verdict")) == ["The inside outgrows you"]
  expect tab.texts(css(".evidence")) == [
    "You allow for 100% of the hidden fruit in the smaller stacks, but none of it in the larger ones.",
  ]

  tab.reload()
  expect tab.texts(css(".panel h2")) == ["Welcome back"]
  expect tab.texts(css(".panel p")) == ["You've guessed at 4 of the grocer's 10 stacks."]
  expect tab.texts(css(".panel button")) == ["Show stack 5"]
}

test "a wild guess is told how far out it was, and earns one point or none" {
  tab = open_game()
  for (number, result) in [
    (3000, "2970 too many +1 point"),
    (8401, "8317 too many +0 points"),
    (1, "114 too few +0 points"),
  ] {
    tab.click(css(".panel .primary"))
    answer(tab, number)
    expect tab.texts(css(".result")) == [result]
  }

  expect tab.texts(css(".score")) == ["1 point"]
}
