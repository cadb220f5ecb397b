// A new wholesale market avoids those that the player has finished.
import json
import test_tabs { BrowserTab, css }
import ../helpers {
  all_set_aside_but, answer, day_of, finish, guesses_at, is_marked_as_replay, jump_to, market_name,
  open_game, outcomes_at, wholesale,
}
import ../rules/ledger { Ledger }

with test_tabs

test "a drawn wholesale number avoids every one in the ledger, however old" {
  set_time_limit(120s)
  var full = Ledger()
  outcomes = outcomes_at(wholesale(7))
  for number in 1..=9999 {
    if number != 41 and number != 42 { full.enter(day_of(wholesale(number), outcomes)) }
  }

  tab = open_game("/?wholesale=41")
  tab.store(:local, "ledger", json.encode(full), is_heard: false)
  for name in ["Wholesale 42", "Wholesale 41"] {
    tab.click("New market")
    expect market_name(tab) == name
  }
}

fn open_spoiled_ledger(spared: [Int]) -> BrowserTab {
  tab = open_game("/")
  tab.store(:local, "set-aside", all_set_aside_but(spared))
  tab.store(:local, "ledger", "oranges")
  tab
}

test "a draw avoids the numbers that are set aside, though the ledger can't be read" {
  set_time_limit(120s)
  tab = open_spoiled_ledger([4242])
  tab.visit("/?market=7")
  tab.click("Wholesale")
  expect market_name(tab) == "Wholesale 4242"
  finish(tab, guesses_at(4242))
  tab.click("Ledger")
  expect tab.texts(css(".entry-number")) == ["4242"] and tab.texts(css(".entry-score")) == ["1000"]

  tab.click("Market stall")
  tab.click("Play again")
  expect market_name(tab).starts_with("Wholesale ") and market_name(tab) != "Wholesale 4242"
}

test "a draw avoids both what's set aside and what's been entered since the ledger was spoiled" {
  set_time_limit(120s)
  tab = open_spoiled_ledger([4242, 4243])
  tab.visit("/?wholesale=4242")
  finish(tab, guesses_at(4242))
  tab.visit("/?market=7")
  tab.click("Wholesale")
  expect market_name(tab) == "Wholesale 4243"
}

test "a tab that slept through a fresh start still avoids its numbers, and knows their replays" {
  tab = open_game("/")
  jump_to(tab, wholesale(7), 10)
  tab.store(:local, "set-aside", all_set_aside_but([4242]), is_heard: false)
  if each(false, true) {
    answer(tab, 506)
    tab.click("See your day")
    expect is_marked_as_replay(tab)
  } else {
    tab.click("New market")
    tab.click("Leave this market")
    expect market_name(tab) == "Wholesale 4242"
  }
}
