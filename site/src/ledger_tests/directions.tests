// The empty ledger's directions can be followed from any day.
import test_tabs { BrowserTab, css, role }
import ../helpers {
  all_set_aside_but, finish, guess, guesses_at, jump_to, market_name, open_game, outcome_at, play,
  wholesale,
}
import ../rules/market { Market, MarketKind, MarketNumber }
import ./steps { nothing, read_ledger, start_afresh }

with test_tabs

const controls: List<Text> = [
  "Market stall", "Back room", "New market", "Wholesale", "Street market", "Play again",
]

// Opens the empty ledger, and presses each control that it names, in the order that they're named.
fn follow_directions(tab: BrowserTab) {
  tab.click("Ledger")
  directions = tab.texts(css(".blank p")).join(" ")
  named = List
    .filled_by(directions.size, at => at)
    .filter_map(at => copy controls.first_where(it => directions.bytes[at..].starts_with(it)))
  for control in named { expect tab.is_visible(control) }
  for control in named {
    tab.click(if control == "Market stall" { role(:tab, control) } else { role(:button, control) })
    if tab.count(role(:dialog)) > 0 { tab.click("Leave this market") }
  }
}

fn todays_number(tab: BrowserTab) -> MarketNumber {
  number = market_name(tab).strip_prefix("Wholesale ")?.to_int()
  MarketNumber(number else panic("it's a street market"))
}

// Plays what's left of a wholesale day exactly, and returns its number.
fn play_to_the_end(tab: BrowserTab) -> MarketNumber {
  number = todays_number(tab)
  guesses = guesses_at(number)
  while not tab.is_visible("Closing time") {
    if tab.is_visible("Count them") {
      guess(tab, guesses[tab.count(css(".bar"))])
    } else {
      tab.click(css(".panel button"))
    }
  }

  number
}

test "the empty ledger's directions fill it, from a street market and from a wholesale day" {
  set_time_limit(120s)
  (address, guessed) = each(("/?wholesale=7", 0), ("/?wholesale=7", 5), ("/?market=7", 0))
  tab = open_game(address)
  play(tab, guesses_at(7)[..guessed])
  follow_directions(tab)

  // A day that will be entered isn't thrown away.
  expect (play_to_the_end(tab) == 7) == (address == "/?wholesale=7")
  expect read_ledger(tab).scores == ["1000"]
}

test "the directions fill the ledger after a fresh start, from the receipt and from a replay" {
  set_time_limit(120s)
  tab = open_game("/?wholesale=7")
  finish(tab, guesses_at(7))
  start_afresh(tab)
  if each(none, 0, 3) is some(replayed) {
    tab.visit("/?market=7")
    tab.visit("/?wholesale=7")
    play(tab, guesses_at(7)[..replayed])
  }

  follow_directions(tab)
  number = play_to_the_end(tab)
  shown = read_ledger(tab)
  expect number != 7 and shown.numbers == ["{number}"] and shown.scores == ["1000"]
}

type Stage = opening | look | count | last_count | receipt

// Takes market 7 of that kind as far as `stage`, with exact guesses.
fn open_at(kind: MarketKind, stage: Stage) -> BrowserTab {
  tab = open_game("/?{kind.word}=7")
  if stage == :opening { return tab }
  (market, stack) = (Market { kind, number: 7 }, if stage is :look | :count { 9 } else { 10 })
  jump_to(tab, market, stack)
  if stage != :look { guess(tab, outcome_at(market, stack - 1).guess) }
  if stage == :receipt { tab.reload() }
  tab
}

type Left = every_number | all_but_todays | just_another | just_todays

table set_aside_for(left: Left) -> Text {
  :every_number   => `{"numbers":[]}`
  :all_but_todays => `{"numbers":[7]}`
  :just_another   => all_set_aside_but([4242])
  :just_todays    => all_set_aside_but([7])
}

test "at any stage of any day, the directions fill the ledger as long as a market is left" {
  set_time_limit(120s)
  tab = open_at(each(MarketKind.all), each(Stage.all))
  tab.store(:local, "set-aside", set_aside_for(each(Left.all)))
  if read_ledger(tab) != nothing { tab.store(:local, "ledger", none) }

  follow_directions(tab)

  // The tests above play a whole day from here, which is slow.
  if tab.is_visible("Show the first stack") { jump_to(tab, wholesale(todays_number(tab)), 10) }

  number = play_to_the_end(tab)
  shown = read_ledger(tab)
  expect shown.numbers == ["{number}"] and shown.scores == ["1000"]
}

test "when only today's number is left, the directions take two draws to reach it" {
  tab = open_game()
  tab.store(:local, "set-aside", all_set_aside_but([7]))
  tab.click("Ledger")

  // The button's icon stands between two spaces.
  directions = tab.texts(css(".blank p"))[0].words().list().join(" ")
  expect directions.contains("Press Wholesale and then New market at the top of the page.")

  tab.click(role(:button, "Wholesale"))
  expect todays_number(tab) != 7
  tab.click(role(:button, "New market"))
  expect market_name(tab) == "Wholesale 7"
}

test "when no market is left, the empty ledger says so, and names nothing to press" {
  tab = open_at(each(MarketKind.all), each(Stage.opening, Stage.receipt))
  tab.store(:local, "set-aside", all_set_aside_but([]))
  tab.click("Ledger")
  expect tab.has_text(css(".blank"), "You've finished every wholesale market")
  expect not controls.any(control => tab.has_text(css(".blank"), control))
}
