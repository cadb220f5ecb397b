import random
import test_tabs { BrowserTab, css, open_tab, role, wait }
import ./helpers {
  answer, figures, finish, guess, guesses_at, is_asking, is_marked_as_replay, old_guesses,
  open_game, open_old_save, play, saved_entries,
}
import ./rules/shape { Form }

with test_tabs

test "a reload keeps the day's guesses, and goes on with the next stack" {
  tab = open_game()
  play(tab, [30, 42])
  tab.reload()
  expect tab.count(css(".bar")) == 2 and tab.texts(css(".score")) == ["150 points"]
  tab.click("Show stack 3")
  answer(tab, 100)
  expect figures(tab) == ["45", "70", "115", "100"]
}

test "a reload doesn't give a second look" {
  tab = open_game()
  tab.click("Show the first stack")
  wait(2s)
  tab.reload()
  expect tab.count(css(".orange")) == 0 and tab.is_visible("How many?")
  answer(tab, 25)
  expect figures(tab) == ["16", "14", "30", "25"]
}

test "a reload during the count doesn't give a second guess" {
  tab = open_game()
  tab.click("Show the first stack")
  guess(tab, 15)
  tab.reload()
  expect tab.texts(css(".score")) == ["50 points"] and tab.is_visible("Show stack 2")
}

test "two tabs share one day, and a guess that's half typed in one isn't used for another stack" {
  (first, second) = (open_game(), open_game("/"))
  first.click("Show the first stack")
  second.type("How many oranges?", "29")
  answer(first, 15)
  expect second.is_visible("Show stack 2")

  first.click("Next stack")
  expect second.is_visible("Stack 2 of 10") and second.value("How many oranges?") == ""
  answer(second, 84)
  expect first.is_visible("Show stack 3") and first.count(css(".countdown")) == 0
  expect first.texts(css(".score")) == ["150 points"]
}

test "the game goes on when nothing can be saved" {
  tab = open_game()
  tab.set_storage_full(true)
  play(tab, [30, 84])
  expect tab.texts(css(".score")) == ["200 points"]

  tab.click("New market")
  tab.click("Leave this market")
  expect not tab.is_visible("Market 7") and tab.is_visible("Show the first stack")
}

test "a saved day that makes no sense is ignored" {
  tab = open_game("/")
  tab.store(:local, "day", each("oranges", `{"day":{"market":0,"outcomes":[],"has_looked":true}}`))
  tab.reload()
  expect tab.is_visible("Show the first stack")
}

test "a new market asks before it throws away a day that's under way" {
  tab = open_game()
  play(tab, [30])
  tab.click("New market")
  tab.click("Stay")
  expect tab.is_visible("Market 7") and tab.count(css(".bar")) == 1

  tab.click("New market")
  tab.click("Leave this market")
  tab.reload()
  expect not tab.is_visible("Market 7") and tab.count(css(".bar")) == 0
  expect tab.is_visible("Show the first stack")
}

test "a link to another market asks too, and a link to this one or to none changes nothing" {
  tab = open_game()
  play(tab, [30])
  tab.visit(each("/?market=7", "/?market=0", "/?market=pears"))
  expect tab.count(role(:dialog)) == 0 and tab.is_visible("Show stack 2")

  tab.visit("/?market=8")
  expect tab.is_visible("Play market 8?")
  tab.click("Leave this market")
  expect tab.is_visible("Market 8") and tab.is_visible("Show the first stack")
}

test "a tab that's counting follows another to a new market" {
  (first, second) = (open_game(), open_game("/"))
  first.click("Show the first stack")
  guess(first, 30)
  second.click("New market")
  second.click("Leave this market")
  wait(1s)
  expect first.is_visible("Show the first stack") and first.count(css(".bar")) == 0
}

test "a link that was opened twice doesn't wipe the day that it has already begun" {
  play(open_game(), [30])
  (first, second) = (open_game("/?market=8"), open_game("/?market=8"))
  first.click("Leave this market")
  play(first, [30, 30])
  second.click("Leave this market")
  expect first.is_visible("Market 8") and first.count(css(".bar")) == 2
  expect second.count(role(:dialog)) == 0 and second.is_visible("Show stack 3")
}

test "a tab that slept through another's guesses asks before it throws them away" {
  tab = open_game()
  elsewhere = open_tab("/?market=8", browser: "other")
  play(elsewhere, [30])
  tab.store(:local, "day", elsewhere.stored(:local, "day"), is_heard: false)
  tab.click("New market")
  expect tab.is_visible("Your guesses at market 8 will be lost.")
  tab.click("Stay")
  expect tab.is_visible("Show stack 2")
}

test "a new market asks during the last count, before the day's receipt has been seen" {
  tab = open_game()
  play(tab, [30, 30, 30, 30, 30, 30, 30, 30, 30])
  tab.click("Next stack")
  guess(tab, 30)
  tab.click("New market")
  expect tab.is_visible("Your guesses at market 7 will be lost.")
}

type Move = make_a_guess | new_market | follow_link

fn make_move(tab: BrowserTab, move: Move) {
  match move {
    :new_market => tab.click("New market")
    :follow_link => tab.visit("/?market=8")
    :make_a_guess => {
      tab.click(css(".panel .primary"))
      answer(tab, 30)
    }
  }
}

// Opening tabs is slow, so this takes a few long runs of turns in place of many short ones.
test "whatever two tabs do, guesses go just when the player agrees to lose those very guesses" {
  set_time_limit(120s)
  var rng = random.new(each(1..=4))
  tabs = [open_game(), open_game("/")]

  // This is the saved day that each tab's question was about.
  var asked_about: List<Text?> = [none, none]
  for _ in 0..40 {
    which = rng.below(2)
    tab = tabs[which]
    (day_before, guesses_before) = (tab.stored(:local, "day"), tab.count(css(".bar")))
    says_yes = is_asking(tab) and rng.below(3) > 0
    if is_asking(tab) {
      tab.click(if says_yes { "Leave this market" } else { "Stay" })
    } else {
      make_move(tab, Move.all[rng.below(Move.all.size)])
    }

    has_agreed = says_yes and asked_about[which] == day_before
    expect (tab.count(css(".bar")) < guesses_before) == has_agreed
    asked_about[which] = tab.stored(:local, "day")
  }
}

fn expect_to_be_asked(tab: BrowserTab) {
  tab.click("New market")
  expect tab.is_visible("Your guesses at market 7 will be lost.")
  tab.click("Stay")
}

test "a new market asks at every moment from the first guess until the receipt, and not then" {
  set_time_limit(120s)
  tab = open_game()
  tab.click("Show the first stack")
  for round in 1..=10 {
    if round > 1 { expect_to_be_asked(tab) }
    guess(tab, 30)
    expect_to_be_asked(tab)
    tab.click("Skip the count")
    expect_to_be_asked(tab)
    tab.click(if round < 10 { "Next stack" } else { "See your day" })
  }

  tab.click("New market")
  expect not is_asking(tab) and tab.is_visible("Show the first stack")
}

test "a new market begins even if what's saved was erased or spoiled while the tab slept" {
  tab = open_game()
  tab.store(:local, "day", each(none, "oranges"), is_heard: false)
  tab.set_storage_full(each(false, true))
  tab.click("New market")
  expect not tab.is_visible("Market 7") and tab.is_visible("Show the first stack")
}

test "an old save loads as a street market's, and each kind keeps its own best score" {
  set_time_limit(120s)
  tab = open_old_save()
  expect tab.is_visible("Market 7") and figures(tab) == ["592 / 1000", "592"]

  tab.visit("/?wholesale=7")
  expect saved_entries(tab) == []
  finish(tab, guesses_at(7, doubled: Form.all))
  expect figures(tab) == ["500 / 1000", "500"]

  tab.visit("/?wholesale=8")
  finish(tab, guesses_at(8))
  expect figures(tab) == ["1000 / 1000", "1000"]

  tab.visit("/?market=7")
  finish(tab, old_guesses)
  expect figures(tab) == ["592 / 1000", "592"]
  expect saved_entries(tab) == ["7: 500", "8: 1000"] and not is_marked_as_replay(tab)
}
