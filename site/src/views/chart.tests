import test_tabs { css, role, wait }
import ../helpers { guesses_at, number_in, open_game, open_old_save, play }

with test_tabs

// Market 7 begins with stacks of 16 + 14, 49 + 35, 45 + 70 and 100 + 120 oranges.
test "the bars and the dots stand at the heights of the counts and the guesses" {
  tab = open_game()
  play(tab, [20, 95])
  expect tab.texts(css(".level")) == ["0", "20", "40", "60", "80", "100"]

  // The axis starts at y = 170, and an orange is 1.6 high.
  expect number_in(tab, ".bar:nth-of-type(2) .seen", "y") == 91.6
  expect number_in(tab, ".bar:nth-of-type(2) .seen", "height") == 78.4
  expect number_in(tab, ".bar:nth-of-type(2) .inside", "y") == 35.6
  expect number_in(tab, ".bar:nth-of-type(2) .inside", "height") == 56.0
  expect number_in(tab, ".guesses circle:nth-of-type(1)", "cy") == 138.0
  expect number_in(tab, ".guesses circle:nth-of-type(2)", "cy") == 18.0
  expect tab.attribute(css(".guesses polyline"), "points") == "51.2,138 85.6,18"
  expect tab.name_of(css(".chart"))
    == "You guessed 20 for 30, with 16 in view; 95 for 84, with 49 in view"
  expect tab.texts(css(".score")) == ["154 points"]

  tab.hover(css(".bar:nth-of-type(2)"))
  wait(1s)
  expect tab.texts(role(:tooltip)) == ["49 in view + 35 hidden = 84. You said 95."]
}

test "a wild guess is marked as off the scale" {
  tab = open_game()
  play(tab, [9999])
  expect tab.count(css(".off-scale")) == 1 and tab.count(css(".guesses circle")) == 0
  expect tab.texts(css(".level")).last() == "60"
}

test "an earlier stack's figures can be read from the keyboard" {
  tab = open_game()
  play(tab, [20, 95])
  tab.press("tab")
  wait(1s)
  expect tab.texts(role(:tooltip)) == ["16 in view + 14 hidden = 30. You said 20."]
}

test "a street market's bars are in the order dealt, each with its points" {
  tab = open_old_save()
  expect tab.texts(css(".chart .name")).join(" ") == "1 2 3 4 5 6 7 8 9 10"
  expect tab.texts(css(".chart .points")).join(" ") == "66 71 78 68 55 55 39 40 60 60"
}

// Wholesale 7 holds 175, 140, 455, 35, 842, 902, 174, 415, 50 and 506 oranges.
test "a wholesale market's bars are in order of size, and keep their numbers and their points" {
  tab = open_game("/?wholesale=7")
  play(tab, [175, 70, 91, 28])
  expect tab.texts(css(".chart .name")) == ["4", "2", "1", "3"]
  expect tab.texts(css(".chart .points")) == ["80", "50", "100", "20"]
  expect tab.name_of(css(".bar:nth-of-type(1)"))
    == "Stack 4, 80 points. 25 in view + 10 hidden = 35. You said 28."

  // The axis goes up to 500, so an orange is 0.32 high.
  expect tab.attribute(css(".guesses polyline"), "points")
    == "51.2,161 85.6,147.6 120,114 154.4,140.9"
}

test "a whole wholesale day's bars rise from left to right" {
  set_time_limit(120s)
  tab = open_game("/?wholesale=7")
  play(tab, guesses_at(7))
  expect tab.texts(css(".chart .name")).join(" ") == "4 9 2 7 1 8 3 10 5 6"
  expect tab.texts(css(".chart .points")) == List.filled(10, "100")
  for slot in 2..=10 {
    (left, right) = (".bar:nth-of-type({slot - 1}) .inside", ".bar:nth-of-type({slot}) .inside")
    expect number_in(tab, left, "x") < number_in(tab, right, "x")
    expect number_in(tab, left, "y") > number_in(tab, right, "y")
  }
}
