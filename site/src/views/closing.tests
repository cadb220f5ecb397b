import test_tabs { BoundingBox, BrowserTab, css, role, wait }
import ../helpers {
  figures, finish, open_game, open_old_save, outcomes_at, play, store_day, wholesale,
}

with test_tabs

// Market 7 holds 30, 84, 115, 220, 286, 308, 555, 615, 492 and 660 oranges. These guesses earn 100,
// 50, 50, 100, 50, 25, 20, 33, 50 and 90 points.
const guesses = [30, 42, 230, 220, 143, 77, 111, 205, 984, 600]

test "the day ends with a receipt, a score and a challenge to copy" {
  set_time_limit(120s)
  tab = open_game()
  play(tab, guesses)
  expect not tab.is_visible("Next stack")
  tab.click("See your day")
  expect figures(tab) == ["568 / 1000", "568"]
  expect tab.is_visible("Of the 3,365 oranges on display today, 2,324 were hidden.")
  expect tab.count(css("tbody tr")) == 10
  expect tab.texts(css("tbody tr:nth-child(6) td"))
    == ["6", "Square pyramid, partly sold", "98", "210", "308", "77", "25"]
  expect tab.texts(css("tbody td:nth-child(2)")) == [
    "Square pyramid",
    "Triangular pyramid",
    "Long ridge",
    "Triangular pyramid",
    "Corner steps",
    "Square pyramid, partly sold",
    "Long ridge",
    "Corner wedge",
    "Square pyramid, partly sold",
    "Long ridge",
  ]
  expect tab.texts(css("tbody td:nth-child(5)"))
    == ["30", "84", "115", "220", "286", "308", "555", "615", "492", "660"]

  tab.click("Challenge a friend")
  copied = tab.copied() else ""
  expect copied.starts_with("I scored 568 at Count the Hidden Oranges. Can you beat it? http")
  expect copied.ends_with("/?market=7")
}

test "sorting the receipt by its points leaves the chart as it was" {
  set_time_limit(120s)
  tab = open_game()
  finish(tab, guesses)
  tab.click(role(:button, "Points"))
  expect tab.texts(css("tbody td:last-child")).join(" ") == "20 25 33 50 50 50 50 90 100 100"
  expect tab.texts(css("tbody tr:first-child td:first-child")) == ["7"]
  expect tab.texts(css(".chart .points")).join(" ") == "100 50 50 100 50 25 20 33 50 90"

  tab.click("Challenge a friend")
  expect tab.is_visible("Copied your score, and a link to the same ten stacks.")
}

test "a worse day doesn't replace the best score" {
  set_time_limit(120s)
  tab = open_game()
  finish(tab, guesses)
  tab.click("Play again")
  expect tab.count(css(".bar")) == 0

  tab.visit("/?market=7")
  play(tab, [30, 1, 1, 1, 1, 1, 1, 1, 1, 1])
  tab.reload()
  expect figures(tab) == ["101 / 1000", "568"]

  // A day that's over has no guesses to lose, so a link doesn't ask.
  tab.visit("/?market=8")
  expect tab.is_visible("Market 8") and tab.is_visible("Show the first stack")
}

// How many pixels of the receipt's last column are out of sight.
fn cut_off(tab: BrowserTab) -> F64 {
  frame = tab.bounding_box(css(".receipt > :first-child"))
  points = tab.bounding_box(css("tbody tr:first-child td:last-child"))
  max(points.x + points.width - frame.x - frame.width, 0.0)
}

test "the receipt's points aren't cut off on a short laptop" {
  set_time_limit(120s)
  tab = open_game()
  finish(tab, guesses)
  tab.resize(1366, 595)
  expect cut_off(tab) < 1.0
}

test "the whole receipt is in sight at every width, from a small phone's up" {
  set_time_limit(120s)
  tab = open_game()
  finish(tab, [30, 9999, 230, 220, 143, 77, 111, 205, 984, 600])
  for width in 320..=1400 by 12 {
    tab.resize(width, 900)
    expect cut_off(tab) < 1.0 and not tab.overflows_horizontally(css("html"))
  }
}

test "a wholesale receipt is in sight at every width too, and a wide one has a margin by its points" {
  set_time_limit(120s)
  tab = open_game("/?wholesale=7")
  finish(tab, List.filled(10, 9999))
  for width in 320..=1400 by 12 {
    tab.resize(width, 900)
    expect cut_off(tab) < 1.0 and not tab.overflows_horizontally(css("html"))
  }

  // The heading's button reaches 6 pixels past its word, and so past the figures under it.
  (frame, heading) =
    (tab.bounding_box(css(".receipt table")), tab.bounding_box(role(:button, "Points")))
  expect frame.x + frame.width - heading.x - heading.width >= 4.0
}

fn right_of(box: BoundingBox) -> F64 { box.x + box.width }
fn bottom_of(box: BoundingBox) -> F64 { box.y + box.height }
fn are_level(a: F64, b: F64) -> Bool { (a - b).abs() < 1.0 }

test "the three buttons at closing time make one block, as wide as the card's text, at any width" {
  set_time_limit(120s)
  tab = open_old_save()
  other_kind = each("Wholesale", "Street market")
  if other_kind == "Street market" { store_day(tab, wholesale(7), outcomes_at(wholesale(7))) }
  for width in 320..=1400 by 40 {
    tab.resize(width, 900)
    text = tab.bounding_box(css(".day-total"))
    again = tab.bounding_box("Play again")
    other = tab.bounding_box(css(".panel button", text: other_kind))
    challenge = tab.bounding_box("Challenge a friend")
    expect are_level(again.x, text.x) and are_level(right_of(challenge), right_of(text))
    expect are_level(other.x, again.x) and are_level(other.width, again.width)
    expect are_level(challenge.y, again.y) and are_level(bottom_of(challenge), bottom_of(other))
    expect are_level(challenge.x - right_of(again), other.y - bottom_of(again))
  }
}
