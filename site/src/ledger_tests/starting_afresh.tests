// What Start afresh sets aside, and what it leaves alone.
import random
import test_tabs { BrowserTab, css, role, wait }
import ../helpers {
  answer, figures, finish, guess, guesses_at, is_marked_as_replay, jump_to, jump_to_receipt,
  open_game, open_old_save, outcomes_at, play, saved_entries, store_day, wholesale,
}
import ../rules/shape { Form }
import ./steps { Shown, agree, nothing, open_question, read_ledger, start_afresh }

with test_tabs

fn tab_to(tab: BrowserTab, selector: Str, label: Str) {
  for _ in 0..12 {
    if tab.is_focused(css(selector, text: label)) { return }
    tab.press("tab")
  }

  panic("Tab doesn't reach {label}")
}

test "starting afresh asks first, and then the ledger is empty and fills as a new player's does" {
  set_time_limit(120s)
  tab = open_game("/?wholesale=7")
  finish(tab, guesses_at(7, doubled: Form.all))
  tab.visit("/?market=7")
  tab.click("Show the first stack")
  guess(tab, 30)
  before = read_ledger(tab)
  expect before.numbers == ["7"] and before.scores == ["500"] and tab.is_visible("Skip the count")

  open_question(tab)
  tab.click("Keep it")
  expect read_ledger(tab) == before
  open_question(tab)
  tab.press("escape")
  expect read_ledger(tab) == before

  start_afresh(tab)
  for _ in 0..2 {
    expect read_ledger(tab) == nothing
    wait(10s)
    expect tab.is_visible("Market 7") and tab.texts(css(".score")) == ["100 points"]
    tab.reload()
  }

  tab.visit("/?wholesale=8")
  tab.click("Leave this market")
  finish(tab, [165, 35, 80, 91, 56, 406, 834, 836, 247, 186])
  expect read_ledger(tab) == Shown {
    numbers: ["8"],
    scores: ["900"],
    shapes: List.filled(4, "2 100 100%") + ["2 50 294%"],
    fooling: ["Fools you most: Corner wedge"],
  }

  tab.visit("/?wholesale=9")
  finish(tab, guesses_at(9))
  both = read_ledger(tab)
  expect both.scores == ["900", "1000"] and both.shapes[4] == "4 75 181%"

  tab.visit("/?market=7")
  tab_to(tab, "[role=tab]", "Market stall")
  tab.press("end")
  tab_to(tab, "main button", "Start afresh")
  tab.press("enter")
  expect tab.is_focused("Keep it")
  tab_to(tab, "dialog button", "Start afresh")
  tab.press("enter")
  expect tab.is_focused(role(:tabpanel)) and read_ledger(tab) == nothing
}

test "starting afresh in a look changes neither the day nor a best score" {
  set_time_limit(120s)
  tab = open_old_save()
  tab.visit("/?wholesale=7")
  finish(tab, guesses_at(7))
  tab.visit("/?wholesale=8")
  play(tab, guesses_at(8)[..5])
  tab.click("Next stack")
  wait(2400ms)
  expect tab.texts(css(".countdown text")) == ["4"]

  saved = tab.stored(:local, "day")
  start_afresh(tab)
  wait(10s)
  expect read_ledger(tab) == nothing and tab.stored(:local, "day") == saved
  expect tab.texts(css(".countdown text")) == ["4"] and tab.texts(css(".score")) == ["500 points"]

  for round in 5..10 {
    answer(tab, 2 * guesses_at(8)[round])
    tab.click(css(".panel .primary"))
  }

  expect figures(tab) == ["750 / 1000", "1000"]
  shown = read_ledger(tab)
  expect shown.numbers == ["8"] and shown.scores == ["750"]
  expect shown.shapes.count(row => row.starts_with("2 ")) == 5
}

// The ledger as it was saved before there was a way to start afresh, with wholesale 1 to `last`
// finished exactly.
fn old_ledger(last: Int) -> Text {
  entries = List.filled_by(last, i => {
    marks = outcomes_at(wholesale(i + 1)).map(it => `{"f":"` + it.form.name + `","p":100,"s":100}`)
    "[{i + 1},[{marks.join(",")}]]"
  })

  `{"entries":[` + entries.join(",") + "]}"
}

fn open_old_ledger(last: Int) -> BrowserTab {
  tab = open_game()
  tab.store(:local, "ledger", old_ledger(last))
  tab.reload()
  tab
}

test "an old ledger loads, and when one tab starts it afresh the other follows" {
  set_time_limit(120s)
  (first, second) = (open_old_ledger(21), open_game("/"))
  expect read_ledger(first).numbers == List.filled_by(20, i => "{i + 2}")

  first.click("Ledger")
  start_afresh(second)
  for tab in [first, second] {
    expect tab.is_visible("Your ledger is empty") and read_ledger(tab) == nothing
  }

  second.visit("/?wholesale=22")
  finish(second, guesses_at(22, doubled: Form.all))
  for tab in [first, second] {
    shown = read_ledger(tab)
    expect shown.scores == ["500"] and shown.shapes.count(row => row.starts_with("2 50 ")) == 5
  }
}

test "a day that's been set aside stays out through a reload and a replay, and keeps its entry" {
  tab = open_game("/")
  jump_to_receipt(tab, wholesale(7), doubled: Form.all)
  start_afresh(tab)
  tab.reload()
  expect read_ledger(tab) == nothing and not is_marked_as_replay(tab)
  expect figures(tab) == ["500 / 1000", "500"]

  jump_to_receipt(tab, wholesale(7))
  expect read_ledger(tab) == nothing and is_marked_as_replay(tab)
  expect figures(tab) == ["1000 / 1000", "1000"] and saved_entries(tab) == ["7: 500"]
}

test "a fresh start takes in a day whose last count is going, but not one with a guess to come" {
  (first, second) = (open_old_ledger(1), open_game("/"))
  jump_to(first, wholesale(7), 10)
  has_guessed = each(false, true)
  if has_guessed { guess(first, 506) }
  start_afresh(first)
  expect read_ledger(first) == nothing and read_ledger(second) == nothing

  if not has_guessed { guess(first, 506) }
  wait(20s)
  first.click("See your day")
  expect figures(first) == ["1000 / 1000", "1000"]
  expect read_ledger(first).numbers.join(",") == if has_guessed { "" } else { "7" }
}

test "a fresh start takes in a finish that the tab slept through, or whose entry wasn't saved" {
  tab = open_old_ledger(1)
  open_question(tab)
  if each(false, true) {
    tab.store(:local, "ledger", old_ledger(2), is_heard: false)
  } else {
    store_day(tab, wholesale(2), outcomes_at(wholesale(2)))
  }

  agree(tab)
  tab.reload()
  expect read_ledger(tab) == nothing and saved_entries(tab) == ["1: 1000", "2: 1000"]
}

test "if another tab starts afresh while the question is open, neither answer undoes that" {
  (first, second) = (open_old_ledger(1), open_game("/"))
  open_question(first)
  start_afresh(second)
  if each(false, true) { agree(first) } else { first.click("Keep it") }
  expect first.count(role(:dialog)) == 0
  expect read_ledger(first) == nothing and read_ledger(second) == nothing
}

test "a tab with the older page adds its entry without bringing earlier days back" {
  tab = open_old_ledger(2)
  start_afresh(tab)
  tab.store(:local, "ledger", old_ledger(3))
  expect read_ledger(tab).numbers == ["3"]
}

test "a ledger that's spoiled after a fresh start fills again, and still knows a replay" {
  tab = open_old_ledger(2)
  start_afresh(tab)
  tab.store(:local, "ledger", "oranges")
  tab.reload()
  jump_to_receipt(tab, wholesale(1))
  expect is_marked_as_replay(tab)
  jump_to_receipt(tab, wholesale(3))
  expect read_ledger(tab).numbers == ["3"] and not is_marked_as_replay(tab)
}

test "when nothing can be saved, a fresh start lasts for the visit" {
  tab = open_old_ledger(2)
  tab.set_storage_full(true)
  start_afresh(tab)
  expect read_ledger(tab) == nothing
  tab.click("Wholesale")
  finish(tab, List.filled(10, 30))
  expect read_ledger(tab).scores.size == 1
}

test "whatever two tabs do, both show just the first finishes since the last fresh start" {
  set_time_limit(120s)
  var rng = random.new(each(1..=2)), finished = Set<Int>(), page = List<Text>(), fresh_starts = 0
  tabs = [open_game(), open_game("/")]
  for _ in 0..30 {
    (tab, number) = (tabs[rng.below(2)], rng.between(1, 12))
    match rng.below(4) {
      0 => tab.reload()
      1 if not page.is_empty() => {
        day = tab.stored(:local, "day")
        start_afresh(tab)
        expect tab.stored(:local, "day") == day
        page.clear()
        fresh_starts += 1
      }
      else => {
        jump_to_receipt(tab, wholesale(number))
        if not finished.has(number) { page.push("{number}") }
        finished.add(number)
      }
    }

    for other in tabs { expect read_ledger(other).numbers == page }
  }

  expect fresh_starts >= 2
}
