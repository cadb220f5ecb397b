// The page as a whole: on every size of screen, and by keyboard, pointer and chance.
import test_tabs { BrowserTab, css, open_tab, role, wait }
import ./helpers { answer, figures, guess, open_game, play }

with test_tabs

test "the stall draws every orange of its stack, even the hidden ones" {
  tab = open_tab("/")
  expect tab.count(css(".layer")) == 6
  expect tab.count(css(".orange")) == 36 + 25 + 16 + 9 + 4 + 1
}

test "the answer is the number of oranges that were drawn" {
  tab = open_game()
  tab.click("Show the first stack")
  drawn = tab.count(css(".orange"))
  wait(7s)
  guess(tab, drawn * 2)
  wait(10s)
  expect figures(tab)[2..] == ["{drawn}", "{drawn * 2}"]
  expect tab.texts(css(".result")) == ["{drawn} too many +50 points"]
}

test "a whole day fits a phone, a phone on its side and a short laptop" {
  set_time_limit(120s)
  (width, height) = each((360, 640), (844, 390), (1366, 620))
  tab = open_game()
  tab.resize(width, height)
  tab.click("Show the first stack")
  for round in 1..=10 {
    wait(400ms)
    stall = tab.bounding_box(css(".stall"))
    expect stall.y >= -1.0 and stall.y + stall.height <= F64(height) + 1.0
    answer(tab, 9999)
    expect not tab.overflows_horizontally(css("html"))
    tab.scroll_by(css(".chart"), 0.0, 2000.0)
    tab.click(if round < 10 { "Next stack" } else { "See your day" })
  }

  expect not tab.overflows_horizontally(css("html"))
  expect not tab.overflows_horizontally(css(".closed-stall"))
}

test "a day can be played from the keyboard alone" {
  tab = open_game()
  for key in ["enter", "3", "0", "enter", "enter"] { tab.press(key) }
  expect tab.texts(css(".result")) == ["Exactly right! +100 points"]
  tab.press("enter")
  expect tab.is_visible("Stack 2 of 10") and tab.is_focused("How many oranges?")
}

test "random clicks, keys and reloads never break the page" {
  set_time_limit(120s)
  open_game(each("/", "/?market=7", "/?wholesale=7")).run_random_steps(80)
}

// Clicks a button, and then again at the same point of the screen, whatever has come to be there.
fn click_twice(tab: BrowserTab, button: Str) {
  (spot, panel) = (tab.bounding_box(button), tab.bounding_box(css(".panel")))
  tab.point_at(
    css(".panel"),
    spot.x + spot.width / 2.0 - panel.x,
    spot.y + spot.height / 2.0 - panel.y,
  )
  for _ in 0..2 {
    tab.pointer_down()
    tab.pointer_up()
  }
}

test "a double click doesn't skip the count, the result or the day's receipt" {
  set_time_limit(120s)
  tab = open_game()
  play(tab, [30, 30, 30, 30, 30, 30, 30, 30, 30])
  tab.click("Next stack")
  tab.type("How many oranges?", "660")
  click_twice(tab, "Count them")
  expect tab.is_visible("Skip the count")
  click_twice(tab, "Skip the count")
  expect tab.is_visible("Exactly right!")
  click_twice(tab, "See your day")
  expect tab.is_visible("Closing time")
}

test "on every screen, Tab reaches each tooltip that the pointer can" {
  set_time_limit(120s)
  (rounds, button) = each((3, "Market stall"), (3, "Back room"), (10, "See your day"))
  tab = open_game()
  play(tab, List.filled(rounds, 30))
  tab.click(button)
  tab.focus(css("[role=tab][aria-selected=true]"))

  var tips = Set<Text>()
  for _ in 0..25 {
    tab.press("tab")
    wait(400ms)
    for tip in tab.texts(role(:tooltip)) { tips.add(tip) }
  }

  expect tips.size == tab.count(css("[data-tip]")) and tips.size > rounds
}

test "on a laptop the header is one row, so the whole stall fits under it" {
  tab = open_game("/?wholesale=9999")
  for (width, height) in [(1366, 620), (1280, 720), (1920, 1000)] {
    tab.resize(width, height)
    stall = tab.bounding_box(css(".stall"))
    expect stall.y + stall.height <= F64(height)
  }
}
