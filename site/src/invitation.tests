import test_tabs { css, open_tab, role }
import ./helpers { figures, finish, guesses_at, market_name, open_game, play }

with test_tabs

test "a wholesale link deals the same ten stacks in any browser" {
  set_time_limit(120s)
  tabs = [open_game("/?wholesale=7"), open_tab("/?wholesale=7", browser: "other")]
  for tab in tabs {
    expect market_name(tab) == "Wholesale 7" and tab.address() == "/"
    finish(tab, guesses_at(7))
    expect figures(tab) == ["1000 / 1000", "1000"]
    expect tab.texts(css(".verdict")) == ["You see right through them"]
  }

  expect tabs[0].texts(css("tbody td")) == tabs[1].texts(css("tbody td"))
}

test "a bad number in a link is ignored, and of two good ones the street market wins" {
  (link, name) = each(
    ("/?wholesale=0", "Market 7"),
    ("/?wholesale=10000", "Market 7"),
    ("/?wholesale=x", "Market 7"),
    ("/?wholesale=9999", "Wholesale 9999"),
    ("/?market=8&wholesale=9", "Market 8"),
    ("/?wholesale=9&market=7", "Market 7"),
    ("/?market=x&wholesale=9", "Wholesale 9"),
  )

  tab = open_game()
  tab.visit(link)
  expect market_name(tab) == name
}

test "market 7 and wholesale 7 are different days, so the player is asked between them" {
  tab = open_game()
  play(tab, [30])
  tab.visit("/?wholesale=7")
  expect tab.is_visible("Play wholesale 7?")
  tab.click("Stay")
  expect market_name(tab) == "Market 7" and tab.texts(css(".score")) == ["100 points"]

  tab.visit("/?wholesale=7")
  tab.click("Leave this market")
  play(tab, guesses_at(7)[..1])
  tab.visit("/?wholesale=7")
  expect tab.count(role(:dialog)) == 0 and tab.is_visible("Show stack 2")

  tab.visit("/?market=7")
  expect tab.is_visible("Your guesses at wholesale 7 will be lost.")
}

test "a wholesale day's challenge links to it, and new markets keep to its kind" {
  set_time_limit(120s)
  tab = open_game("/?wholesale=7")
  finish(tab, guesses_at(7, doubled: [:ridge]))
  tab.click("Challenge a friend")
  copied = tab.copied() else ""
  expect copied.starts_with("I scored 900 at") and copied.ends_with("/?wholesale=7")

  for button in ["Play again", "New market"] {
    before = market_name(tab)
    tab.click(button)
    expect market_name(tab).starts_with("Wholesale ") and market_name(tab) != before
    expect tab.is_visible("Show the first stack")
  }
}
