import json
import random
import test_tabs { BrowserTab, css, role, wait }
import ../helpers {
  all_set_aside_but, answer, day_of, figures, finish, guess, guesses_at, is_marked_as_replay,
  jump_to, jump_to_receipt, market_name, open_game, open_old_save, outcome_at, outcomes_at, play,
  saved_entries, store_day, wholesale,
}
import ../rules/ledger { Ledger }
import ../rules/market { Market, MarketKind, MarketNumber }
import ../rules/shape { Form }

with test_tabs

// What the ledger shows. Each of `shapes` is a row of its table, less the shape's name.
data Shown { numbers: List<Text>, scores: List<Text>, shapes: List<Text>, fooling: List<Text> }

fn read_ledger(tab: BrowserTab) -> Shown {
  tab.click("Ledger")
  shown = Shown {
    numbers: tab.texts(css(".entry-number")),
    scores: tab.texts(css(".entry-score")),
    shapes: tab.texts(css("tbody td")).chunks(4).list().map(row => row[1..].join(" ")),
    fooling: tab.texts(css(".fooling")),
  }

  expect tab.has_text(css("main"), "To fill it, finish a day") == shown.scores.is_empty()
  expect tab.is_visible("Start afresh") == not shown.scores.is_empty()
  tab.click("Market stall")
  shown
}

const nothing = Shown { numbers: [], scores: [], shapes: [], fooling: [] }
const no_shape = "No shape fools you more than another"

test "an empty ledger says how to fill it, and an exact day names no shape" {
  set_time_limit(120s)
  expect read_ledger(open_old_save()) == nothing

  tab = open_game("/?wholesale=7")
  expect read_ledger(tab) == nothing
  finish(tab, guesses_at(7))
  expect read_ledger(tab) == Shown {
    numbers: ["7"],
    scores: ["1000"],
    shapes: List.filled(5, "2 100 100%"),
    fooling: [no_shape],
  }
}

test "a day of guessing 1 has shares below zero, and three shapes tie for the fewest points" {
  set_time_limit(120s)
  tab = open_game("/?wholesale=7")
  finish(tab, List.filled(10, 1))
  expect figures(tab) == ["4 / 1000", "4"]
  expect read_ledger(tab) == Shown {
    numbers: ["7"],
    scores: ["4"],
    shapes: ["2 0 -41%", "2 1 -149%", "2 0 -38%", "2 0 -79%", "2 1 -78%"],
    fooling: ["Fool you most: Square pyramid, Long ridge and Corner steps"],
  }

  tab.click("Ledger")
  expect tab.texts(css("tbody td:first-child"))
    == ["Square pyramid", "Triangular pyramid", "Long ridge", "Corner steps", "Corner wedge"]
}

test "with reduced motion there's no count to wait for, so a day shows at its tenth guess" {
  set_time_limit(120s)
  tab = open_game("/?wholesale=7")
  tab.set_reduced_motion(true)
  for number in guesses_at(7) {
    tab.click(css(".panel .primary"))
    guess(tab, number)
  }

  shown = read_ledger(tab)
  expect shown.numbers == ["7"] and shown.scores == ["1000"]
  expect tab.texts(css(".result")) == ["Exactly right! +100 points"]
  expect tab.texts(css(".panel button")) == ["See your day"]
}

// Wholesale 7's ridges show 60 of 175 and 187 of 902, so double allows for 252% and 226%.
test "a day shows after its last count, and stays as it is through reloads and a replay" {
  set_time_limit(120s)
  tab = open_game("/?wholesale=7")
  guesses = guesses_at(7, doubled: [:ridge])
  play(tab, guesses[..9])
  tab.click("Next stack")
  guess(tab, guesses[9])
  expect read_ledger(tab) == nothing
  wait(10s)
  first = Shown {
    numbers: ["7"],
    scores: ["900"],
    shapes: ["2 100 100%", "2 100 100%", "2 50 239%", "2 100 100%", "2 100 100%"],
    fooling: ["Fools you most: Long ridge"],
  }

  for _ in 0..3 {
    expect read_ledger(tab) == first and not is_marked_as_replay(tab)
    tab.reload()
  }

  tab.click("Play again")
  tab.visit("/?wholesale=7")
  play(tab, guesses_at(7)[..9])
  tab.click("Next stack")
  guess(tab, guesses[9])
  expect read_ledger(tab) == first
  wait(10s)
  tab.click("See your day")
  for _ in 0..2 {
    expect figures(tab) == ["1000 / 1000", "1000"] and is_marked_as_replay(tab)
    expect read_ledger(tab) == first
    tab.reload()
  }

  tab.visit("/?wholesale=8")
  finish(tab, guesses_at(8, doubled: [:wedge]))
  both = read_ledger(tab)
  expect both.numbers == ["7", "8"]
    and both.scores == ["900", "900"]
    and not is_marked_as_replay(tab)
  expect both.shapes.map(row => row.words().list()[..2].join(" "))
    == ["4 100", "4 100", "4 75", "4 100", "4 75"]
  expect both.fooling == ["Fool you most: Long ridge and Corner wedge"]
}

test "only the latest twenty entries show, but an older market still isn't entered again" {
  set_time_limit(120s)
  tab = open_game("/?wholesale=1")
  finish(tab, outcomes_at(wholesale(1)).map(it => it.seen))
  expect tab.texts(css(".verdict")) == ["You count the skin"]
  expect read_ledger(tab).shapes.count(row => row.ends_with(" 0%")) == 5

  for number in 2..=21 { jump_to_receipt(tab, wholesale(number)) }
  latest = Shown {
    numbers: List.filled_by(20, i => "{i + 2}"),
    scores: List.filled(20, "1000"),
    shapes: List.filled(5, "40 100 100%"),
    fooling: [no_shape],
  }

  expect read_ledger(tab) == latest and not is_marked_as_replay(tab)
  jump_to_receipt(tab, wholesale(1))
  expect read_ledger(tab) == latest and is_marked_as_replay(tab)
}

test "an unfinished day isn't entered, the ledger holds a look, and two tabs make one entry" {
  set_time_limit(120s)
  first = open_game("/?wholesale=7")
  guesses = guesses_at(7)
  play(first, guesses[..9])
  first.visit("/?market=7")
  first.click("Leave this market")
  expect read_ledger(first) == nothing

  first.visit("/?wholesale=7")
  play(first, guesses[..9])
  first.click("Next stack")
  wait(2400ms)
  expect first.texts(css(".countdown text")) == ["4"]
  first.click("Ledger")
  wait(10s)
  first.click("Market stall")
  expect first.texts(css(".countdown text")) == ["4"]

  second = open_game("/")
  answer(second, guesses[9])
  for tab in [first, second] { expect read_ledger(tab).scores == ["1000"] }
  expect first.count(css("input")) == 0 and first.is_visible("Closing time")
  expect not is_marked_as_replay(first)
}

test "when nothing can be saved, the ledger lasts for the visit" {
  set_time_limit(120s)
  tab = open_game("/?wholesale=7")
  tab.set_storage_full(true)
  finish(tab, guesses_at(7))
  tab.click("Play again")
  play(tab, [30])
  expect read_ledger(tab).scores == ["1000"]
}

// The first scores 500, and the rest 1000.
fn open_full_ledger() -> BrowserTab {
  var full = Ledger()
  full.enter(day_of(wholesale(9999), outcomes_at(wholesale(7), doubled: Form.all)))
  exact = outcomes_at(wholesale(7))
  for number in 9980..9999 { full.enter(day_of(wholesale(number), exact)) }

  tab = open_game()
  tab.store(:local, "ledger", json.encode(full))
  tab.click("Ledger")
  tab
}

test "each score and its market's number can be read from the keyboard, oldest first" {
  set_time_limit(120s)
  tab = open_full_ledger()
  tab.focus(css(".masthead button", text: "Wholesale"))
  var tips = List<Text>()
  for _ in 0..22 {
    tab.press("tab")
    wait(400ms)
    tips.extend(tab.texts(role(:tooltip)))
  }

  expect tips
    == ["Wholesale 9999: 500 points"]
      + List.filled_by(19, i => "Wholesale {9980 + i}: 1,000 points")
}

test "a full ledger's columns are to scale, and its figures are clear of each other at any width" {
  set_time_limit(120s)
  tab = open_full_ledger()
  for width in 320..=1400 by 40 {
    tab.resize(width, 900)
    columns = tab.bounding_boxes(css(".entry .column"))
    expect columns[0].height > 50.0 and (2.0 * columns[0].height - columns[1].height).abs() < 1.0
    for kind in [".entry-score", ".entry-number"] {
      labels = tab.bounding_boxes(css(kind))
      for i in 1..20 { expect labels[i - 1].x + labels[i - 1].width < labels[i].x }
    }

    (card, cell) = (tab.bounding_box(css(".shapes")), tab.bounding_box(css("thead th:last-child")))
    expect cell.x + cell.width < card.x + card.width and not tab.overflows_horizontally(css("html"))
  }
}

fn open_question(tab: BrowserTab) {
  tab.click("Ledger")
  tab.click("Start afresh")
  expect tab.is_visible("Start the ledger afresh?")
}

fn agree(tab: BrowserTab) { tab.click(css("dialog button", text: "Start afresh")) }

fn start_afresh(tab: BrowserTab) {
  open_question(tab)
  agree(tab)
}

fn tab_to(tab: BrowserTab, selector: Str, label: Str) {
  for _ in 0..12 {
    if tab.is_focused(css(selector, text: label)) { return }
    tab.press("tab")
  }

  panic("Tab doesn't reach {label}")
}

test "starting afresh asks first, and then the ledger is empty and fills as a new player's does" {
  set_time_limit(120s)
  tab = open_game("/?wholesale=7")
  finish(tab, guesses_at(7, doubled: Form.all))
  tab.visit("/?market=7")
  tab.click("Show the first stack")
  guess(tab, 30)
  before = read_ledger(tab)
  expect before.numbers == ["7"] and before.scores == ["500"] and tab.is_visible("Skip the count")

  open_question(tab)
  tab.click("Keep it")
  expect read_ledger(tab) == before
  open_question(tab)
  tab.press("escape")
  expect read_ledger(tab) == before

  start_afresh(tab)
  for _ in 0..2 {
    expect read_ledger(tab) == nothing
    wait(10s)
    expect tab.is_visible("Market 7") and tab.texts(css(".score")) == ["100 points"]
    tab.reload()
  }

  tab.visit("/?wholesale=8")
  tab.click("Leave this market")
  finish(tab, [165, 35, 80, 91, 56, 406, 834, 836, 247, 186])
  expect read_ledger(tab) == Shown {
    numbers: ["8"],
    scores: ["900"],
    shapes: List.filled(4, "2 100 100%") + ["2 50 294%"],
    fooling: ["Fools you most: Corner wedge"],
  }

  tab.visit("/?wholesale=9")
  finish(tab, guesses_at(9))
  both = read_ledger(tab)
  expect both.scores == ["900", "1000"] and both.shapes[4] == "4 75 181%"

  tab.visit("/?market=7")
  tab_to(tab, "[role=tab]", "Market stall")
  tab.press("end")
  tab_to(tab, "main button", "Start afresh")
  tab.press("enter")
  expect tab.is_focused("Keep it")
  tab_to(tab, "dialog button", "Start afresh")
  tab.press("enter")
  expect tab.is_focused(role(:tabpanel)) and read_ledger(tab) == nothing
}

test "starting afresh in a look changes neither the day nor a best score" {
  set_time_limit(120s)
  tab = open_old_save()
  tab.visit("/?wholesale=7")
  finish(tab, guesses_at(7))
  tab.visit("/?wholesale=8")
  play(tab, guesses_at(8)[..5])
  tab.click("Next stack")
  wait(2400ms)
  expect tab.texts(css(".countdown text")) == ["4"]

  saved = tab.stored(:local, "day")
  start_afresh(tab)
  wait(10s)
  expect read_ledger(tab) == nothing and tab.stored(:local, "day") == saved
  expect tab.texts(css(".countdown text")) == ["4"] and tab.texts(css(".score")) == ["500 points"]

  for round in 5..10 {
    answer(tab, 2 * guesses_at(8)[round])
    tab.click(css(".panel .primary"))
  }

  expect figures(tab) == ["750 / 1000", "1000"]
  shown = read_ledger(tab)
  expect shown.numbers == ["8"] and shown.scores == ["750"]
  expect shown.shapes.count(row => row.starts_with("2 ")) == 5
}

// The ledger as it was saved before there was a way to start afresh, with wholesale 1 to `last`
// finished exactly.
fn old_ledger(last: Int) -> Text {
  entries = List.filled_by(last, i => {
    marks = outcomes_at(wholesale(i + 1)).map(it => `{"f":"` + it.form.name + `","p":100,"s":100}`)
    "[{i + 1},[{marks.join(",")}]]"
  })

  `{"entries":[` + entries.join(",") + "]}"
}

fn open_old_ledger(last: Int) -> BrowserTab {
  tab = open_game()
  tab.store(:local, "ledger", old_ledger(last))
  tab.reload()
  tab
}

test "an old ledger loads, and when one tab starts it afresh the other follows" {
  set_time_limit(120s)
  (first, second) = (open_old_ledger(21), open_game("/"))
  expect read_ledger(first).numbers == List.filled_by(20, i => "{i + 2}")

  first.click("Ledger")
  start_afresh(second)
  for tab in [first, second] {
    expect tab.is_visible("Your ledger is empty") and read_ledger(tab) == nothing
  }

  second.visit("/?wholesale=22")
  finish(second, guesses_at(22, doubled: Form.all))
  for tab in [first, second] {
    shown = read_ledger(tab)
    expect shown.scores == ["500"] and shown.shapes.count(row => row.starts_with("2 50 ")) == 5
  }
}

test "a day that's been set aside stays out through a reload and a replay, and keeps its entry" {
  tab = open_game("/")
  jump_to_receipt(tab, wholesale(7), doubled: Form.all)
  start_afresh(tab)
  tab.reload()
  expect read_ledger(tab) == nothing and not is_marked_as_replay(tab)
  expect figures(tab) == ["500 / 1000", "500"]

  jump_to_receipt(tab, wholesale(7))
  expect read_ledger(tab) == nothing and is_marked_as_replay(tab)
  expect figures(tab) == ["1000 / 1000", "1000"] and saved_entries(tab) == ["7: 500"]
}

test "a fresh start takes in a day whose last count is going, but not one with a guess to come" {
  (first, second) = (open_old_ledger(1), open_game("/"))
  jump_to(first, wholesale(7), 10)
  has_guessed = each(false, true)
  if has_guessed { guess(first, 506) }
  start_afresh(first)
  expect read_ledger(first) == nothing and read_ledger(second) == nothing

  if not has_guessed { guess(first, 506) }
  wait(20s)
  first.click("See your day")
  expect figures(first) == ["1000 / 1000", "1000"]
  expect read_ledger(first).numbers.join(",") == if has_guessed { "" } else { "7" }
}

test "a fresh start takes in a finish that the tab slept through, or whose entry wasn't saved" {
  tab = open_old_ledger(1)
  open_question(tab)
  if each(false, true) {
    tab.store(:local, "ledger", old_ledger(2), is_heard: false)
  } else {
    store_day(tab, wholesale(2), outcomes_at(wholesale(2)))
  }

  agree(tab)
  tab.reload()
  expect read_ledger(tab) == nothing and saved_entries(tab) == ["1: 1000", "2: 1000"]
}

test "if another tab starts afresh while the question is open, neither answer undoes that" {
  (first, second) = (open_old_ledger(1), open_game("/"))
  open_question(first)
  start_afresh(second)
  if each(false, true) { agree(first) } else { first.click("Keep it") }
  expect first.count(role(:dialog)) == 0
  expect read_ledger(first) == nothing and read_ledger(second) == nothing
}

test "a tab with the older page adds its entry without bringing earlier days back" {
  tab = open_old_ledger(2)
  start_afresh(tab)
  tab.store(:local, "ledger", old_ledger(3))
  expect read_ledger(tab).numbers == ["3"]
}

test "a ledger that's spoiled after a fresh start fills again, and still knows a replay" {
  tab = open_old_ledger(2)
  start_afresh(tab)
  tab.store(:local, "ledger", "oranges")
  tab.reload()
  jump_to_receipt(tab, wholesale(1))
  expect is_marked_as_replay(tab)
  jump_to_receipt(tab, wholesale(3))
  expect read_ledger(tab).numbers == ["3"] and not is_marked_as_replay(tab)
}

test "when nothing can be saved, a fresh start lasts for the visit" {
  tab = open_old_ledger(2)
  tab.set_storage_full(true)
  start_afresh(tab)
  expect read_ledger(tab) == nothing
  tab.click("Wholesale")
  finish(tab, List.filled(10, 30))
  expect read_ledger(tab).scores.size == 1
}

test "whatever two tabs do, both show just the first finishes since the last fresh start" {
  set_time_limit(120s)
  var rng = random.new(each(1..=2)), finished = Set<Int>(), page = List<Text>(), fresh_starts = 0
  tabs = [open_game(), open_game("/")]
  for _ in 0..30 {
    (tab, number) = (tabs[rng.below(2)], rng.between(1, 12))
    match rng.below(4) {
      0 => tab.reload()
      1 if not page.is_empty() => {
        day = tab.stored(:local, "day")
        start_afresh(tab)
        expect tab.stored(:local, "day") == day
        page.clear()
        fresh_starts += 1
      }
      else => {
        jump_to_receipt(tab, wholesale(number))
        if not finished.has(number) { page.push("{number}") }
        finished.add(number)
      }
    }

    for other in tabs { expect read_ledger(other).numbers == page }
  }

  expect fresh_starts >= 2
}

const controls: List<Text> = [
  "Market stall", "Back room", "New market", "Wholesale", "Street market", "Play again",
]

// Opens the empty ledger, and presses each control that it names, in the order that they're named.
fn follow_directions(tab: BrowserTab) {
  tab.click("Ledger")
  directions = tab.texts(css(".blank p")).join(" ")
  named = List
    .filled_by(directions.size, at => at)
    .filter_map(at => copy controls.first_where(it => directions.bytes[at..].starts_with(it)))
  for control in named { expect tab.is_visible(control) }
  for control in named {
    tab.click(if control == "Market stall" { role(:tab, control) } else { role(:button, control) })
    if tab.count(role(:dialog)) > 0 { tab.click("Leave this market") }
  }
}

fn todays_number(tab: BrowserTab) -> MarketNumber {
  number = market_name(tab).strip_prefix("Wholesale ")?.to_int()
  MarketNumber(number else panic("it's a street market"))
}

// Plays what's left of a wholesale day exactly, and returns its number.
fn play_to_the_end(tab: BrowserTab) -> MarketNumber {
  number = todays_number(tab)
  guesses = guesses_at(number)
  while not tab.is_visible("Closing time") {
    if tab.is_visible("Count them") {
      guess(tab, guesses[tab.count(css(".bar"))])
    } else {
      tab.click(css(".panel button"))
    }
  }

  number
}

test "the empty ledger's directions fill it, from a street market and from a wholesale day" {
  set_time_limit(120s)
  (address, guessed) = each(("/?wholesale=7", 0), ("/?wholesale=7", 5), ("/?market=7", 0))
  tab = open_game(address)
  play(tab, guesses_at(7)[..guessed])
  follow_directions(tab)

  // A day that will be entered isn't thrown away.
  expect (play_to_the_end(tab) == 7) == (address == "/?wholesale=7")
  expect read_ledger(tab).scores == ["1000"]
}

test "the directions fill the ledger after a fresh start, from the receipt and from a replay" {
  set_time_limit(120s)
  tab = open_game("/?wholesale=7")
  finish(tab, guesses_at(7))
  start_afresh(tab)
  if each(none, 0, 3) is some(replayed) {
    tab.visit("/?market=7")
    tab.visit("/?wholesale=7")
    play(tab, guesses_at(7)[..replayed])
  }

  follow_directions(tab)
  number = play_to_the_end(tab)
  shown = read_ledger(tab)
  expect number != 7 and shown.numbers == ["{number}"] and shown.scores == ["1000"]
}

type Stage = opening | look | count | last_count | receipt

// Takes market 7 of that kind as far as `stage`, with exact guesses.
fn open_at(kind: MarketKind, stage: Stage) -> BrowserTab {
  tab = open_game("/?{kind.word}=7")
  if stage == :opening { return tab }
  (market, stack) = (Market { kind, number: 7 }, if stage is :look | :count { 9 } else { 10 })
  jump_to(tab, market, stack)
  if stage != :look { guess(tab, outcome_at(market, stack - 1).guess) }
  if stage == :receipt { tab.reload() }
  tab
}

type Left = every_number | all_but_todays | just_another | just_todays

table set_aside_for(left: Left) -> Text {
  :every_number   => `{"numbers":[]}`
  :all_but_todays => `{"numbers":[7]}`
  :just_another   => all_set_aside_but([4242])
  :just_todays    => all_set_aside_but([7])
}

test "at any stage of any day, the directions fill the ledger as long as a market is left" {
  set_time_limit(120s)
  tab = open_at(each(MarketKind.all), each(Stage.all))
  tab.store(:local, "set-aside", set_aside_for(each(Left.all)))
  if read_ledger(tab) != nothing { tab.store(:local, "ledger", none) }

  follow_directions(tab)

  // The tests above play a whole day from here, which is slow.
  if tab.is_visible("Show the first stack") { jump_to(tab, wholesale(todays_number(tab)), 10) }

  number = play_to_the_end(tab)
  shown = read_ledger(tab)
  expect shown.numbers == ["{number}"] and shown.scores == ["1000"]
}

test "when only today's number is left, the directions take two draws to reach it" {
  tab = open_game()
  tab.store(:local, "set-aside", all_set_aside_but([7]))
  tab.click("Ledger")

  // The button's icon stands between two spaces.
  directions = tab.texts(css(".blank p"))[0].words().list().join(" ")
  expect directions.contains("Press Wholesale and then New market at the top of the page.")

  tab.click(role(:button, "Wholesale"))
  expect todays_number(tab) != 7
  tab.click(role(:button, "New market"))
  expect market_name(tab) == "Wholesale 7"
}

test "when no market is left, the empty ledger says so, and names nothing to press" {
  tab = open_at(each(MarketKind.all), each(Stage.opening, Stage.receipt))
  tab.store(:local, "set-aside", all_set_aside_but([]))
  tab.click("Ledger")
  expect tab.has_text(css(".blank"), "You've finished every wholesale market")
  expect not controls.any(control => tab.has_text(css(".blank"), control))
}
