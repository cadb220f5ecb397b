import test_tabs { css, role }
import ../helpers {
  click_in_header, finish, guesses_at, market_name, open_game, open_old_save, play,
}

with test_tabs

test "the header's button begins a day of the other kind, once the player agrees" {
  tab = open_game()
  play(tab, [30])
  click_in_header(tab, "Wholesale")
  tab.click("Stay")
  expect market_name(tab) == "Market 7" and tab.texts(css(".score")) == ["100 points"]

  click_in_header(tab, "Wholesale")
  tab.click("Leave this market")
  expect market_name(tab).starts_with("Wholesale ") and tab.count(css(".bar")) == 0
  expect tab.is_visible("Show the first stack") and tab.count(role(:button, "Wholesale")) == 0

  click_in_header(tab, "Street market")
  expect market_name(tab).starts_with("Market ") and tab.count(role(:button, "Wholesale")) == 1
}

test "closing time has the same button, and doesn't ask" {
  set_time_limit(120s)
  tab = open_old_save()
  tab.click(css(".panel button", text: "Wholesale"))
  expect market_name(tab).starts_with("Wholesale ") and tab.count(role(:dialog)) == 0

  finish(tab, List.filled(10, 30))
  tab.click(css(".panel button", text: "Street market"))
  expect market_name(tab).starts_with("Market ") and tab.is_visible("Show the first stack")
}

test "no button that begins a day comes to be where See your day was" {
  set_time_limit(120s)
  tab = open_game("/?wholesale=7")
  (width, height) = each((1366, 700), (844, 390), (667, 375))
  tab.resize(width, height)
  play(tab, guesses_at(7))
  clicked = tab.bounding_box("See your day")
  tab.click("See your day")
  for button in ["Play again", "Street market"] {
    expect not tab.bounding_box(css(".panel button", text: button)).overlaps(clicked)
  }
}
