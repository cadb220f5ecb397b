import test_tabs { css, wait }
import ../helpers { answer, figures, open_game, play }

with test_tabs

const street_opening: List<Text> = [
  "You get five seconds with each of the grocer's ten stacks. Guess how many oranges it holds, including all those you can't see. Then watch it come apart.",
  "No tricks: every stack is solid, and any fruit that's been sold leaves a gap you can see.",
]

test "only a wholesale day's opening card speaks of the order of size and of the ledger" {
  tab = open_game("/?wholesale=7")
  expect tab.texts(css(".panel p")) == [
    street_opening[0],
    "At a wholesale market the stacks come in any order of size, and the ledger tracks these days.",
    street_opening[1],
  ]

  tab.visit("/?market=7")
  expect tab.texts(css(".panel p")) == street_opening
}

test "after a reload, the panel welcomes the player back to the next stack" {
  tab = open_game()
  play(tab, [30, 84, 45, 100])
  expect tab.texts(css(".score")) == ["284 points"]
  expect tab.texts(css(".verdict")) == ["The inside outgrows you"]
  expect tab.texts(css(".evidence")) == [
    "You allow for 100% of the hidden fruit in the smaller stacks, but none of it in the larger ones.",
  ]

  tab.reload()
  expect tab.texts(css(".panel h2")) == ["Welcome back"]
  expect tab.texts(css(".panel p")) == ["You've guessed at 4 of the grocer's 10 stacks."]
  expect tab.texts(css(".panel button")) == ["Show stack 5"]
}

test "a guess that's begun during the look is kept when the shutter falls" {
  tab = open_game()
  tab.click("Show the first stack")
  tab.type("How many oranges?", "4")
  wait(7s)
  expect tab.value("How many oranges?") == "4"
}

test "a guess that's been typed is still there after a visit to the back room" {
  tab = open_game()
  tab.click("Show the first stack")
  wait(7s)
  tab.type("How many oranges?", "28")
  tab.click("Back room")
  tab.click("Market stall")
  expect tab.value("How many oranges?") == "28"
}

test "a guess that isn't a count of oranges is refused" {
  tab = open_game()
  tab.click("Show the first stack")
  tab.type("How many oranges?", each("", "0", "-3", "2.5", "lots", "10000"))
  tab.click("Count them")
  expect tab.is_visible("Count them") and figures(tab).is_empty()
}

test "on a touch screen the keyboard stays away until the look is over" {
  tab = open_game("/", has_touch_screen: true)
  tab.tap("Show the first stack")
  wait(2s)
  expect not tab.is_focused("How many oranges?")
  wait(5s)
  expect tab.is_focused("How many oranges?")
}

test "a wild guess is told how far out it was, and earns one point or none" {
  tab = open_game()
  for (number, result) in [
    (3000, "2970 too many +1 point"),
    (8401, "8317 too many +0 points"),
    (1, "114 too few +0 points"),
  ] {
    tab.click(css(".panel .primary"))
    answer(tab, number)
    expect tab.texts(css(".result")) == [result]
  }

  expect tab.texts(css(".score")) == ["1 point"]
}
