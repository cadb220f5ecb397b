// Which days are entered in the ledger, and that their entries last.
import json
import random
import test_tabs { BrowserTab, css, open_tab, wait }
import ../helpers {
  answer, finish, guess, guesses_at, is_asking, is_marked_as_replay, jump_to, market_name, old_save,
  open_game, play, saved_entries, store_day, wholesale,
}
import ../rules/day { Outcome }
import ../rules/saved { Saved }
import ./steps { nothing, read_ledger }

with test_tabs

// The tenth stack of wholesale 7 holds 506.
test "a wholesale day is entered at its tenth guess, even if its count is cut short" {
  tab = open_game("/")
  jump_to(tab, wholesale(7), 10)
  expect saved_entries(tab) == []
  guess(tab, 253)
  expect saved_entries(tab) == ["7: 950"]
  tab.reload()
  expect saved_entries(tab) == ["7: 950"] and not is_marked_as_replay(tab)
}

test "a replay isn't entered and says so, even if its guesses are the same" {
  tab = open_game("/")
  jump_to(tab, wholesale(7), 10)
  answer(tab, 253)
  jump_to(tab, wholesale(7), 10)
  answer(tab, each(253, 506))
  tab.click("See your day")
  expect saved_entries(tab) == ["7: 950"] and is_marked_as_replay(tab)
}

test "a tab that slept through a finish neither replaces its entry nor loses it" {
  elsewhere = open_tab("/", browser: "other")
  jump_to(elsewhere, wholesale(7), 10)
  answer(elsewhere, 253)

  tab = open_game("/")
  (number, expected) = each((7, "7: 950"), (8, "7: 950, 8: 1000"))
  jump_to(tab, wholesale(number), 10)
  tab.store(:local, "ledger", elsewhere.stored(:local, "ledger"), is_heard: false)
  answer(tab, guesses_at(number)[9])
  tab.click("See your day")
  expect saved_entries(tab).join(", ") == expected and is_marked_as_replay(tab) == (number == 7)
}

test "a tenth guess that's refused, since another tab has left that market, isn't entered" {
  tab = open_game("/")
  jump_to(tab, wholesale(7), 10)
  tab.store(:local, "day", `{"day":{"market":8,"outcomes":[],"has_looked":false}}`, is_heard: false)
  guess(tab, 506)
  expect market_name(tab) == "Market 8" and saved_entries(tab) == []
}

test "a day that was saved without its entry is entered at the next visit" {
  tab = open_game("/")
  jump_to(tab, wholesale(7), 10)
  answer(tab, 506)
  tab.store(:local, "ledger", none, is_heard: false)
  tab.visit(each("/", "/?wholesale=8"))
  expect saved_entries(tab) == ["7: 1000"]
}

test "the ledger outlasts a day that's spoiled, or saved by the older page" {
  tab = open_game("/")
  jump_to(tab, wholesale(7), 10)
  answer(tab, 506)
  tab.store(:local, "day", each("oranges", old_save))
  tab.visit("/?market=8")
  play(tab, [30])
  expect saved_entries(tab) == ["7: 1000"]
}

test "an unfinished day isn't entered, the ledger holds a look, and two tabs make one entry" {
  set_time_limit(120s)
  first = open_game("/?wholesale=7")
  guesses = guesses_at(7)
  play(first, guesses[..9])
  first.visit("/?market=7")
  first.click("Leave this market")
  expect read_ledger(first) == nothing

  first.visit("/?wholesale=7")
  play(first, guesses[..9])
  first.click("Next stack")
  wait(2400ms)
  expect first.texts(css(".countdown text")) == ["4"]
  first.click("Ledger")
  wait(10s)
  first.click("Market stall")
  expect first.texts(css(".countdown text")) == ["4"]

  second = open_game("/")
  answer(second, guesses[9])
  for tab in [first, second] { expect read_ledger(tab).scores == ["1000"] }
  expect first.count(css("input")) == 0 and first.is_visible("Closing time")
  expect not is_marked_as_replay(first)
}

test "when nothing can be saved, the ledger lasts for the visit" {
  set_time_limit(120s)
  tab = open_game("/?wholesale=7")
  tab.set_storage_full(true)
  finish(tab, guesses_at(7))
  tab.click("Play again")
  play(tab, [30])
  expect read_ledger(tab).scores == ["1000"]
}

type Turn = replay | step_on | reload | walk_out

fn take_turn(tab: BrowserTab, turn: Turn, number: Int) {
  if is_asking(tab) {
    return tab.click(if turn == :walk_out { "Leave this market" } else { "Stay" })
  }

  match turn {
    :replay => if tab.count(css("input[required]")) == 0 {
      store_day(
        tab,
        wholesale(1 + number % 4),
        List.filled(9, Outcome { form: :ridge, is_part_sold: false, seen: 1, hidden: 1, guess: 1 }),
      )
    }
    :reload => tab.reload()
    :walk_out => tab.visit("/?market={number}")
    :step_on => {
      if tab.count(css("input[required]")) == 0 { wait(10s) }
      if tab.count(css("input[required]")) > 0 {
        guess(tab, number)
      } else {
        tab.click(css(".panel .primary"))
      }
    }
  }
}

test "whatever two tabs do, the ledger has just each wholesale market's first finish" {
  set_time_limit(120s)
  var rng = random.new(each(1..=2)), first_finishes = Map<Int, Int>()
  tabs = [open_game(), open_game("/")]
  for _ in 0..80 {
    turn = [
      Turn.replay,
      :replay,
      :step_on,
      :step_on,
      :step_on,
      :step_on,
      :step_on,
      :reload,
      :walk_out,
    ][rng.below(9)]
    take_turn(tabs[rng.below(2)], turn, rng.between(1, 999))
    played = json.decode<Saved>(tabs[0].stored(:local, "day") else "").day
    if played.market().kind == :wholesale and played.outcomes.size == 10 {
      _ = first_finishes.get_or_insert(played.market().number, played.points())
    }

    expect saved_entries(tabs[0]) == first_finishes.map((number, score) => "{number}: {score}")
  }

  expect first_finishes.size >= 2
}
