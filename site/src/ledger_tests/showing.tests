// What the ledger shows of its entries, and when.
import json
import test_tabs { BrowserTab, css, role, wait }
import ../helpers {
  day_of, figures, finish, guess, guesses_at, is_marked_as_replay, jump_to_receipt, open_game,
  open_old_save, outcomes_at, play, wholesale,
}
import ../rules/ledger { Ledger }
import ../rules/shape { Form }
import ./steps { Shown, no_shape, nothing, read_ledger }

with test_tabs

test "an empty ledger says how to fill it, and an exact day names no shape" {
  set_time_limit(120s)
  expect read_ledger(open_old_save()) == nothing

  tab = open_game("/?wholesale=7")
  expect read_ledger(tab) == nothing
  finish(tab, guesses_at(7))
  expect read_ledger(tab) == Shown {
    numbers: ["7"],
    scores: ["1000"],
    shapes: List.filled(5, "2 100 100%"),
    fooling: [no_shape],
  }
}

test "a day of guessing 1 has shares below zero, and three shapes tie for the fewest points" {
  set_time_limit(120s)
  tab = open_game("/?wholesale=7")
  finish(tab, List.filled(10, 1))
  expect figures(tab) == ["4 / 1000", "4"]
  expect read_ledger(tab) == Shown {
    numbers: ["7"],
    scores: ["4"],
    shapes: ["2 0 -41%", "2 1 -149%", "2 0 -38%", "2 0 -79%", "2 1 -78%"],
    fooling: ["Fool you most: Square pyramid, Long ridge and Corner steps"],
  }

  tab.click("Ledger")
  expect tab.texts(css("tbody td:first-child"))
    == ["Square pyramid", "Triangular pyramid", "Long ridge", "Corner steps", "Corner wedge"]
}

test "with reduced motion there's no count to wait for, so a day shows at its tenth guess" {
  set_time_limit(120s)
  tab = open_game("/?wholesale=7")
  tab.set_reduced_motion(true)
  for number in guesses_at(7) {
    tab.click(css(".panel .primary"))
    guess(tab, number)
  }

  shown = read_ledger(tab)
  expect shown.numbers == ["7"] and shown.scores == ["1000"]
  expect tab.texts(css(".result")) == ["Exactly right! +100 points"]
  expect tab.texts(css(".panel button")) == ["See your day"]
}

// Wholesale 7's ridges show 60 of 175 and 187 of 902, so double allows for 252% and 226%.
test "a day shows after its last count, and stays as it is through reloads and a replay" {
  set_time_limit(120s)
  tab = open_game("/?wholesale=7")
  guesses = guesses_at(7, doubled: [:ridge])
  play(tab, guesses[..9])
  tab.click("Next stack")
  guess(tab, guesses[9])
  expect read_ledger(tab) == nothing
  wait(10s)
  first = Shown {
    numbers: ["7"],
    scores: ["900"],
    shapes: ["2 100 100%", "2 100 100%", "2 50 239%", "2 100 100%", "2 100 100%"],
    fooling: ["Fools you most: Long ridge"],
  }

  for _ in 0..3 {
    expect read_ledger(tab) == first and not is_marked_as_replay(tab)
    tab.reload()
  }

  tab.click("Play again")
  tab.visit("/?wholesale=7")
  play(tab, guesses_at(7)[..9])
  tab.click("Next stack")
  guess(tab, guesses[9])
  expect read_ledger(tab) == first
  wait(10s)
  tab.click("See your day")
  for _ in 0..2 {
    expect figures(tab) == ["1000 / 1000", "1000"] and is_marked_as_replay(tab)
    expect read_ledger(tab) == first
    tab.reload()
  }

  tab.visit("/?wholesale=8")
  finish(tab, guesses_at(8, doubled: [:wedge]))
  both = read_ledger(tab)
  expect both.numbers == ["7", "8"]
    and both.scores == ["900", "900"]
    and not is_marked_as_replay(tab)
  expect both.shapes.map(row => row.words().list()[..2].join(" "))
    == ["4 100", "4 100", "4 75", "4 100", "4 75"]
  expect both.fooling == ["Fool you most: Long ridge and Corner wedge"]
}

test "only the latest twenty entries show, but an older market still isn't entered again" {
  set_time_limit(120s)
  tab = open_game("/?wholesale=1")
  finish(tab, outcomes_at(wholesale(1)).map(it => it.seen))
  expect tab.texts(css(".verdict")) == ["You count the skin"]
  expect read_ledger(tab).shapes.count(row => row.ends_with(" 0%")) == 5

  for number in 2..=21 { jump_to_receipt(tab, wholesale(number)) }
  latest = Shown {
    numbers: List.filled_by(20, i => "{i + 2}"),
    scores: List.filled(20, "1000"),
    shapes: List.filled(5, "40 100 100%"),
    fooling: [no_shape],
  }

  expect read_ledger(tab) == latest and not is_marked_as_replay(tab)
  jump_to_receipt(tab, wholesale(1))
  expect read_ledger(tab) == latest and is_marked_as_replay(tab)
}

// The first scores 500, and the rest 1000.
fn open_full_ledger() -> BrowserTab {
  var full = Ledger()
  full.enter(day_of(wholesale(9999), outcomes_at(wholesale(7), doubled: Form.all)))
  exact = outcomes_at(wholesale(7))
  for number in 9980..9999 { full.enter(day_of(wholesale(number), exact)) }

  tab = open_game()
  tab.store(:local, "ledger", json.encode(full))
  tab.click("Ledger")
  tab
}

test "each score and its market's number can be read from the keyboard, oldest first" {
  set_time_limit(120s)
  tab = open_full_ledger()
  tab.focus(css(".masthead button", text: "Wholesale"))
  var tips = List<Text>()
  for _ in 0..22 {
    tab.press("tab")
    wait(400ms)
    tips.extend(tab.texts(role(:tooltip)))
  }

  expect tips
    == ["Wholesale 9999: 500 points"]
      + List.filled_by(19, i => "Wholesale {9980 + i}: 1,000 points")
}

test "a full ledger's columns are to scale, and its figures are clear of each other at any width" {
  set_time_limit(120s)
  tab = open_full_ledger()
  for width in 320..=1400 by 40 {
    tab.resize(width, 900)
    columns = tab.bounding_boxes(css(".entry .column"))
    expect columns[0].height > 50.0 and (2.0 * columns[0].height - columns[1].height).abs() < 1.0
    for kind in [".entry-score", ".entry-number"] {
      labels = tab.bounding_boxes(css(kind))
      for i in 1..20 { expect labels[i - 1].x + labels[i - 1].width < labels[i].x }
    }

    (card, cell) = (tab.bounding_box(css(".shapes")), tab.bounding_box(css("thead th:last-child")))
    expect cell.x + cell.width < card.x + card.width and not tab.overflows_horizontally(css("html"))
  }
}
