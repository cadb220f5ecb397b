import json
import random
import test_tabs { BrowserTab, css, open_tab, role, wait }
import ./helpers {
  all_set_aside_but, answer, day_of, figures, finish, guess, guesses_at, is_marked_as_replay,
  jump_to, market_name, old_guesses, old_save, open_game, open_old_save, outcomes_at, play,
  saved_entries, store_day, wholesale,
}
import ./rules/day { Outcome }
import ./rules/ledger { Ledger }
import ./rules/saved { Saved }
import ./rules/shape { Form }

with test_tabs

test "a reload keeps the day's guesses, and goes on with the next stack" {
  tab = open_game()
  play(tab, [30, 42])
  tab.reload()
  expect tab.count(css(".bar")) == 2 and tab.texts(css(".score")) == ["150 points"]
  tab.click("Show stack 3")
  answer(tab, 100)
  expect figures(tab) == ["45", "70", "115", "100"]
}

test "a reload doesn't give a second look" {
  tab = open_game()
  tab.click("Show the first stack")
  wait(2s)
  tab.reload()
  expect tab.count(css(".orange")) == 0 and tab.is_visible("How many?")
  answer(tab, 25)
  expect figures(tab) == ["16", "14", "30", "25"]
}

test "a reload during the count doesn't give a second guess" {
  tab = open_game()
  tab.click("Show the first stack")
  guess(tab, 15)
  tab.reload()
  expect tab.texts(css(".score")) == ["50 points"] and tab.is_visible("Show stack 2")
}

test "two tabs share one day, and a guess that's half typed in one isn't used for another stack" {
  (first, second) = (open_game(), open_game("/"))
  first.click("Show the first stack")
  second.type("How many oranges?", "29")
  answer(first, 15)
  expect second.is_visible("Show stack 2")

  first.click("Next stack")
  expect second.is_visible("Stack 2 of 10") and second.value("How many oranges?") == ""
  answer(second, 84)
  expect first.is_visible("Show stack 3") and first.count(css(".countdown")) == 0
  expect first.texts(css(".score")) == ["150 points"]
}

test "the game goes on when nothing can be saved" {
  tab = open_game()
  tab.set_storage_full(true)
  play(tab, [30, 84])
  expect tab.texts(css(".score")) == ["200 points"]

  tab.click("New market")
  tab.click("Leave this market")
  expect not tab.is_visible("Market 7") and tab.is_visible("Show the first stack")
}

test "a saved day that makes no sense is ignored" {
  tab = open_game("/")
  tab.store(:local, "day", each("oranges", `{"day":{"market":0,"outcomes":[],"has_looked":true}}`))
  tab.reload()
  expect tab.is_visible("Show the first stack")
}

test "a new market asks before it throws away a day that's under way" {
  tab = open_game()
  play(tab, [30])
  tab.click("New market")
  tab.click("Stay")
  expect tab.is_visible("Market 7") and tab.count(css(".bar")) == 1

  tab.click("New market")
  tab.click("Leave this market")
  tab.reload()
  expect not tab.is_visible("Market 7") and tab.count(css(".bar")) == 0
  expect tab.is_visible("Show the first stack")
}

test "a link to another market asks too, and a link to this one or to none changes nothing" {
  tab = open_game()
  play(tab, [30])
  tab.visit(each("/?market=7", "/?market=0", "/?market=pears"))
  expect tab.count(role(:dialog)) == 0 and tab.is_visible("Show stack 2")

  tab.visit("/?market=8")
  expect tab.is_visible("Play market 8?")
  tab.click("Leave this market")
  expect tab.is_visible("Market 8") and tab.is_visible("Show the first stack")
}

test "a tab that's counting follows another to a new market" {
  (first, second) = (open_game(), open_game("/"))
  first.click("Show the first stack")
  guess(first, 30)
  second.click("New market")
  second.click("Leave this market")
  wait(1s)
  expect first.is_visible("Show the first stack") and first.count(css(".bar")) == 0
}

test "a link that was opened twice doesn't wipe the day that it has already begun" {
  play(open_game(), [30])
  (first, second) = (open_game("/?market=8"), open_game("/?market=8"))
  first.click("Leave this market")
  play(first, [30, 30])
  second.click("Leave this market")
  expect first.is_visible("Market 8") and first.count(css(".bar")) == 2
  expect second.count(role(:dialog)) == 0 and second.is_visible("Show stack 3")
}

test "a tab that slept through another's guesses asks before it throws them away" {
  tab = open_game()
  elsewhere = open_tab("/?market=8", browser: "other")
  play(elsewhere, [30])
  tab.store(:local, "day", elsewhere.stored(:local, "day"), is_heard: false)
  tab.click("New market")
  expect tab.is_visible("Your guesses at market 8 will be lost.")
  tab.click("Stay")
  expect tab.is_visible("Show stack 2")
}

test "a new market asks during the last count, before the day's receipt has been seen" {
  tab = open_game()
  play(tab, [30, 30, 30, 30, 30, 30, 30, 30, 30])
  tab.click("Next stack")
  guess(tab, 30)
  tab.click("New market")
  expect tab.is_visible("Your guesses at market 7 will be lost.")
}

type Move = make_a_guess | new_market | follow_link

fn is_asking(tab: BrowserTab) -> Bool { tab.count(role(:dialog)) > 0 }

fn make_move(tab: BrowserTab, move: Move) {
  match move {
    :new_market => tab.click("New market")
    :follow_link => tab.visit("/?market=8")
    :make_a_guess => {
      tab.click(css(".panel .primary"))
      answer(tab, 30)
    }
  }
}

// Opening tabs is slow, so this takes a few long runs of turns in place of many short ones.
test "whatever two tabs do, guesses go just when the player agrees to lose those very guesses" {
  set_time_limit(120s)
  var rng = random.new(each(1..=4))
  tabs = [open_game(), open_game("/")]

  // This is the saved day that each tab's question was about.
  var asked_about: List<Text?> = [none, none]
  for _ in 0..40 {
    which = rng.below(2)
    tab = tabs[which]
    (day_before, guesses_before) = (tab.stored(:local, "day"), tab.count(css(".bar")))
    says_yes = is_asking(tab) and rng.below(3) > 0
    if is_asking(tab) {
      tab.click(if says_yes { "Leave this market" } else { "Stay" })
    } else {
      make_move(tab, Move.all[rng.below(Move.all.size)])
    }

    has_agreed = says_yes and asked_about[which] == day_before
    expect (tab.count(css(".bar")) < guesses_before) == has_agreed
    asked_about[which] = tab.stored(:local, "day")
  }
}

fn expect_to_be_asked(tab: BrowserTab) {
  tab.click("New market")
  expect tab.is_visible("Your guesses at market 7 will be lost.")
  tab.click("Stay")
}

test "a new market asks at every moment from the first guess until the receipt, and not then" {
  set_time_limit(120s)
  tab = open_game()
  tab.click("Show the first stack")
  for round in 1..=10 {
    if round > 1 { expect_to_be_asked(tab) }
    guess(tab, 30)
    expect_to_be_asked(tab)
    tab.click("Skip the count")
    expect_to_be_asked(tab)
    tab.click(if round < 10 { "Next stack" } else { "See your day" })
  }

  tab.click("New market")
  expect not is_asking(tab) and tab.is_visible("Show the first stack")
}

test "a new market begins even if what's saved was erased or spoiled while the tab slept" {
  tab = open_game()
  tab.store(:local, "day", each(none, "oranges"), is_heard: false)
  tab.set_storage_full(each(false, true))
  tab.click("New market")
  expect not tab.is_visible("Market 7") and tab.is_visible("Show the first stack")
}

test "an old save loads as a street market's, and each kind keeps its own best score" {
  set_time_limit(120s)
  tab = open_old_save()
  expect tab.is_visible("Market 7") and figures(tab) == ["592 / 1000", "592"]

  tab.visit("/?wholesale=7")
  expect saved_entries(tab) == []
  finish(tab, guesses_at(7, doubled: Form.all))
  expect figures(tab) == ["500 / 1000", "500"]

  tab.visit("/?wholesale=8")
  finish(tab, guesses_at(8))
  expect figures(tab) == ["1000 / 1000", "1000"]

  tab.visit("/?market=7")
  finish(tab, old_guesses)
  expect figures(tab) == ["592 / 1000", "592"]
  expect saved_entries(tab) == ["7: 500", "8: 1000"] and not is_marked_as_replay(tab)
}

// The tenth stack of wholesale 7 holds 506.
test "a wholesale day is entered at its tenth guess, even if its count is cut short" {
  tab = open_game("/")
  jump_to(tab, wholesale(7), 10)
  expect saved_entries(tab) == []
  guess(tab, 253)
  expect saved_entries(tab) == ["7: 950"]
  tab.reload()
  expect saved_entries(tab) == ["7: 950"] and not is_marked_as_replay(tab)
}

test "a replay isn't entered and says so, even if its guesses are the same" {
  tab = open_game("/")
  jump_to(tab, wholesale(7), 10)
  answer(tab, 253)
  jump_to(tab, wholesale(7), 10)
  answer(tab, each(253, 506))
  tab.click("See your day")
  expect saved_entries(tab) == ["7: 950"] and is_marked_as_replay(tab)
}

test "a tab that slept through a finish neither replaces its entry nor loses it" {
  elsewhere = open_tab("/", browser: "other")
  jump_to(elsewhere, wholesale(7), 10)
  answer(elsewhere, 253)

  tab = open_game("/")
  (number, expected) = each((7, "7: 950"), (8, "7: 950, 8: 1000"))
  jump_to(tab, wholesale(number), 10)
  tab.store(:local, "ledger", elsewhere.stored(:local, "ledger"), is_heard: false)
  answer(tab, guesses_at(number)[9])
  tab.click("See your day")
  expect saved_entries(tab).join(", ") == expected and is_marked_as_replay(tab) == (number == 7)
}

test "a tenth guess that's refused, since another tab has left that market, isn't entered" {
  tab = open_game("/")
  jump_to(tab, wholesale(7), 10)
  tab.store(:local, "day", `{"day":{"market":8,"outcomes":[],"has_looked":false}}`, is_heard: false)
  guess(tab, 506)
  expect market_name(tab) == "Market 8" and saved_entries(tab) == []
}

test "a day that was saved without its entry is entered at the next visit" {
  tab = open_game("/")
  jump_to(tab, wholesale(7), 10)
  answer(tab, 506)
  tab.store(:local, "ledger", none, is_heard: false)
  tab.visit(each("/", "/?wholesale=8"))
  expect saved_entries(tab) == ["7: 1000"]
}

test "the ledger outlasts a day that's spoiled, or saved by the older page" {
  tab = open_game("/")
  jump_to(tab, wholesale(7), 10)
  answer(tab, 506)
  tab.store(:local, "day", each("oranges", old_save))
  tab.visit("/?market=8")
  play(tab, [30])
  expect saved_entries(tab) == ["7: 1000"]
}

test "a drawn wholesale number avoids every one in the ledger, however old" {
  set_time_limit(120s)
  var full = Ledger()
  outcomes = outcomes_at(wholesale(7))
  for number in 1..=9999 {
    if number != 41 and number != 42 { full.enter(day_of(wholesale(number), outcomes)) }
  }

  tab = open_game("/?wholesale=41")
  tab.store(:local, "ledger", json.encode(full), is_heard: false)
  for name in ["Wholesale 42", "Wholesale 41"] {
    tab.click("New market")
    expect market_name(tab) == name
  }
}

fn open_spoiled_ledger(spared: [Int]) -> BrowserTab {
  tab = open_game("/")
  tab.store(:local, "set-aside", all_set_aside_but(spared))
  tab.store(:local, "ledger", "oranges")
  tab
}

test "a draw avoids the numbers that are set aside, though the ledger can't be read" {
  set_time_limit(120s)
  tab = open_spoiled_ledger([4242])
  tab.visit("/?market=7")
  tab.click("Wholesale")
  expect market_name(tab) == "Wholesale 4242"
  finish(tab, guesses_at(4242))
  tab.click("Ledger")
  expect tab.texts(css(".entry-number")) == ["4242"] and tab.texts(css(".entry-score")) == ["1000"]

  tab.click("Market stall")
  tab.click("Play again")
  expect market_name(tab).starts_with("Wholesale ") and market_name(tab) != "Wholesale 4242"
}

test "a draw avoids both what's set aside and what's been entered since the ledger was spoiled" {
  set_time_limit(120s)
  tab = open_spoiled_ledger([4242, 4243])
  tab.visit("/?wholesale=4242")
  finish(tab, guesses_at(4242))
  tab.visit("/?market=7")
  tab.click("Wholesale")
  expect market_name(tab) == "Wholesale 4243"
}

test "a tab that slept through a fresh start still avoids its numbers, and knows their replays" {
  tab = open_game("/")
  jump_to(tab, wholesale(7), 10)
  tab.store(:local, "set-aside", all_set_aside_but([4242]), is_heard: false)
  if each(false, true) {
    answer(tab, 506)
    tab.click("See your day")
    expect is_marked_as_replay(tab)
  } else {
    tab.click("New market")
    tab.click("Leave this market")
    expect market_name(tab) == "Wholesale 4242"
  }
}

type Turn = replay | step_on | reload | walk_out

fn take_turn(tab: BrowserTab, turn: Turn, number: Int) {
  if is_asking(tab) {
    return tab.click(if turn == :walk_out { "Leave this market" } else { "Stay" })
  }

  match turn {
    :replay => if tab.count(css("input[required]")) == 0 {
      store_day(
        tab,
        wholesale(1 + number % 4),
        List.filled(9, Outcome { form: :ridge, is_part_sold: false, seen: 1, hidden: 1, guess: 1 }),
      )
    }
    :reload => tab.reload()
    :walk_out => tab.visit("/?market={number}")
    :step_on => {
      if tab.count(css("input[required]")) == 0 { wait(10s) }
      if tab.count(css("input[required]")) > 0 {
        guess(tab, number)
      } else {
        tab.click(css(".panel .primary"))
      }
    }
  }
}

test "whatever two tabs do, the ledger has just each wholesale market's first finish" {
  set_time_limit(120s)
  var rng = random.new(each(1..=2)), first_finishes = Map<Int, Int>()
  tabs = [open_game(), open_game("/")]
  for _ in 0..80 {
    turn = [
      Turn.replay,
      :replay,
      :step_on,
      :step_on,
      :step_on,
      :step_on,
      :step_on,
      :reload,
      :walk_out,
    ][rng.below(9)]
    take_turn(tabs[rng.below(2)], turn, rng.between(1, 999))
    played = json.decode<Saved>(tabs[0].stored(:local, "day") else "").day
    if played.market().kind == :wholesale and played.outcomes.size == 10 {
      _ = first_finishes.get_or_insert(played.market().number, played.points())
    }

    expect saved_entries(tabs[0]) == first_finishes.map((number, score) => "{number}: {score}")
  }

  expect first_finishes.size >= 2
}
