// Links to a market, and then the question that's asked before a day is thrown away.
import random
import test_tabs { BrowserTab, css, open_tab, role }
import ./helpers {
  answer, figures, finish, guess, guesses_at, is_asking, market_name, open_game, play,
}

with test_tabs

test "a wholesale link deals the same ten stacks in any browser" {
  set_time_limit(120s)
  tabs = [open_game("/?wholesale=7"), open_tab("/?wholesale=7", browser: "other")]
  for tab in tabs {
    expect market_name(tab) == "Wholesale 7" and tab.address() == "/"
    finish(tab, guesses_at(7))
    expect figures(tab) == ["1000 / 1000", "1000"]
    expect tab.texts(css(".verdict")) == ["You see right through them"]
  }

  expect tabs[0].texts(css("tbody td")) == tabs[1].texts(css("tbody td"))
}

test "a bad number in a link is ignored, and of two good ones the street market wins" {
  (link, name) = each(
    ("/?wholesale=0", "Market 7"),
    ("/?wholesale=10000", "Market 7"),
    ("/?wholesale=x", "Market 7"),
    ("/?wholesale=9999", "Wholesale 9999"),
    ("/?market=8&wholesale=9", "Market 8"),
    ("/?wholesale=9&market=7", "Market 7"),
    ("/?market=x&wholesale=9", "Wholesale 9"),
  )

  tab = open_game()
  tab.visit(link)
  expect market_name(tab) == name
}

test "a link to another market asks too, and a link to this one or to none changes nothing" {
  tab = open_game()
  play(tab, [30])
  tab.visit(each("/?market=7", "/?market=0", "/?market=pears"))
  expect tab.count(role(:dialog)) == 0 and tab.is_visible("Show stack 2")

  tab.visit("/?market=8")
  expect tab.is_visible("Play market 8?")
  tab.click("Leave this market")
  expect tab.is_visible("Market 8") and tab.is_visible("Show the first stack")
}

test "market 7 and wholesale 7 are different days, so the player is asked between them" {
  tab = open_game()
  play(tab, [30])
  tab.visit("/?wholesale=7")
  expect tab.is_visible("Play wholesale 7?")
  tab.click("Stay")
  expect market_name(tab) == "Market 7" and tab.texts(css(".score")) == ["100 points"]

  tab.visit("/?wholesale=7")
  tab.click("Leave this market")
  play(tab, guesses_at(7)[..1])
  tab.visit("/?wholesale=7")
  expect tab.count(role(:dialog)) == 0 and tab.is_visible("Show stack 2")

  tab.visit("/?market=7")
  expect tab.is_visible("Your guesses at wholesale 7 will be lost.")
}

test "a link that was opened twice doesn't wipe the day that it has already begun" {
  play(open_game(), [30])
  (first, second) = (open_game("/?market=8"), open_game("/?market=8"))
  first.click("Leave this market")
  play(first, [30, 30])
  second.click("Leave this market")
  expect first.is_visible("Market 8") and first.count(css(".bar")) == 2
  expect second.count(role(:dialog)) == 0 and second.is_visible("Show stack 3")
}

test "a wholesale day's challenge links to it, and new markets keep to its kind" {
  set_time_limit(120s)
  tab = open_game("/?wholesale=7")
  finish(tab, guesses_at(7, doubled: [:ridge]))
  tab.click("Challenge a friend")
  copied = tab.copied() else ""
  expect copied.starts_with("I scored 900 at") and copied.ends_with("/?wholesale=7")

  for button in ["Play again", "New market"] {
    before = market_name(tab)
    tab.click(button)
    expect market_name(tab).starts_with("Wholesale ") and market_name(tab) != before
    expect tab.is_visible("Show the first stack")
  }
}

test "a new market asks before it throws away a day that's under way" {
  tab = open_game()
  play(tab, [30])
  tab.click("New market")
  tab.click("Stay")
  expect tab.is_visible("Market 7") and tab.count(css(".bar")) == 1

  tab.click("New market")
  tab.click("Leave this market")
  tab.reload()
  expect not tab.is_visible("Market 7") and tab.count(css(".bar")) == 0
  expect tab.is_visible("Show the first stack")
}

test "a tab that slept through another's guesses asks before it throws them away" {
  tab = open_game()
  elsewhere = open_tab("/?market=8", browser: "other")
  play(elsewhere, [30])
  tab.store(:local, "day", elsewhere.stored(:local, "day"), is_heard: false)
  tab.click("New market")
  expect tab.is_visible("Your guesses at market 8 will be lost.")
  tab.click("Stay")
  expect tab.is_visible("Show stack 2")
}

test "a new market asks during the last count, before the day's receipt has been seen" {
  tab = open_game()
  play(tab, [30, 30, 30, 30, 30, 30, 30, 30, 30])
  tab.click("Next stack")
  guess(tab, 30)
  tab.click("New market")
  expect tab.is_visible("Your guesses at market 7 will be lost.")
}

type Move = make_a_guess | new_market | follow_link

fn make_move(tab: BrowserTab, move: Move) {
  match move {
    :new_market => tab.click("New market")
    :follow_link => tab.visit("/?market=8")
    :make_a_guess => {
      tab.click(css(".panel .primary"))
      answer(tab, 30)
    }
  }
}

// Opening tabs is slow, so this takes a few long runs of turns in place of many short ones.
test "whatever two tabs do, guesses go just when the player agrees to lose those very guesses" {
  set_time_limit(120s)
  var rng = random.new(each(1..=4))
  tabs = [open_game(), open_game("/")]

  // This is the saved day that each tab's question was about.
  var asked_about: List<Text?> = [none, none]
  for _ in 0..40 {
    which = rng.below(2)
    tab = tabs[which]
    (day_before, guesses_before) = (tab.stored(:local, "day"), tab.count(css(".bar")))
    says_yes = is_asking(tab) and rng.below(3) > 0
    if is_asking(tab) {
      tab.click(if says_yes { "Leave this market" } else { "Stay" })
    } else {
      make_move(tab, Move.all[rng.below(Move.all.size)])
    }

    has_agreed = says_yes and asked_about[which] == day_before
    expect (tab.count(css(".bar")) < guesses_before) == has_agreed
    asked_about[which] = tab.stored(:local, "day")
  }
}

fn expect_to_be_asked(tab: BrowserTab) {
  tab.click("New market")
  expect tab.is_visible("Your guesses at market 7 will be lost.")
  tab.click("Stay")
}

test "a new market asks at every moment from the first guess until the receipt, and not then" {
  set_time_limit(120s)
  tab = open_game()
  tab.click("Show the first stack")
  for round in 1..=10 {
    if round > 1 { expect_to_be_asked(tab) }
    guess(tab, 30)
    expect_to_be_asked(tab)
    tab.click("Skip the count")
    expect_to_be_asked(tab)
    tab.click(if round < 10 { "Next stack" } else { "See your day" })
  }

  tab.click("New market")
  expect not is_asking(tab) and tab.is_visible("Show the first stack")
}

test "a new market begins even if what's saved was erased or spoiled while the tab slept" {
  tab = open_game()
  tab.store(:local, "day", each(none, "oranges"), is_heard: false)
  tab.set_storage_full(each(false, true))
  tab.click("New market")
  expect not tab.is_visible("Market 7") and tab.is_visible("Show the first stack")
}
