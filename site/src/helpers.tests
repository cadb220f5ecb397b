// Steps and readings that the page tests share.
import json
import test_tabs { BrowserTab, css, open_blank_tab, role }
import ./rules/day { Day, Outcome }
import ./rules/dealer
import ./rules/ledger { History, Ledger, SetAside }
import ./rules/market { Market, MarketNumber, Round, round_count }
import ./rules/shape { Form }
import ./scene/exhibit { Exhibit }

// Few frames are drawn, which makes a long game quick.
pub fn open_game(address: Str = "/?market=7", has_touch_screen: Bool = false) -> BrowserTab {
  tab = open_blank_tab()
  if has_touch_screen { tab.add_touch_screen() }
  tab.set_frame_rate(5)
  tab.visit(address)
  tab
}

pub fn guess(tab: BrowserTab, number: Int) {
  tab.type("How many oranges?", "{number}")
  tab.click("Count them")
}

// Answers the stack that's showing, and goes straight to the end of its count.
pub fn answer(tab: BrowserTab, number: Int) {
  guess(tab, number)
  tab.click("Skip the count")
}

// Plays from the start of a day, with these guesses.
pub fn play(tab: BrowserTab, guesses: [Int]) {
  for round, number in guesses {
    tab.click(if round == 0 { "Show the first stack" } else { "Next stack" })
    answer(tab, number)
  }
}

// Plays a whole day, as far as its receipt.
pub fn finish(tab: BrowserTab, guesses: [Int]) {
  play(tab, guesses)
  tab.click("See your day")
}

pub fn wholesale(number: MarketNumber) -> Market { Market { kind: :wholesale, number } }

// How a round goes for a player who's exact, except that they guess double for these shapes.
pub fn outcome_at(market: Market, round: Round, doubled: [Form] = []) -> Outcome {
  stack = dealer.stack_for(market, round)
  Exhibit(stack).outcome_of(stack.oranges.size * if doubled.has(stack.shape.form) { 2 } else { 1 })
}

pub fn outcomes_at(market: Market, doubled: [Form] = []) -> List<Outcome> {
  List.filled_by(round_count, round => outcome_at(market, round, doubled))
}

// That player's guesses at the wholesale market with this number.
pub fn guesses_at(number: MarketNumber, doubled: [Form] = []) -> List<Int> {
  outcomes_at(wholesale(number), doubled).map(it => it.guess)
}

pub fn day_of(market: Market, outcomes: [Outcome]) -> Day {
  var day = Day(market)
  for outcome in outcomes { expect day.look() and day.answer(outcome) }
  day
}

// Saves a day that has had these guesses, which the page hears as another tab's doing.
pub fn store_day(tab: BrowserTab, market: Market, outcomes: [Outcome]) {
  tab.store(:local, "day", `{"day":` + json.encode(day_of(market, outcomes)) + "}")
}

// Begins the look at a late stack, numbered as on the page. That player's earlier guesses are
// saved, which is quicker than playing them.
pub fn jump_to(tab: BrowserTab, market: Market, stack: Int, doubled: [Form] = []) {
  store_day(tab, market, List.filled_by(stack - 1, round => outcome_at(market, round, doubled)))
  tab.click("Show stack {stack}")
}

// Takes that player to the day's receipt, and plays only the last stack.
pub fn jump_to_receipt(tab: BrowserTab, market: Market, doubled: [Form] = []) {
  jump_to(tab, market, 10, doubled)
  answer(tab, outcome_at(market, 9, doubled).guess)
  tab.click("See your day")
}

// The number and the score of each of the latest entries that have been saved, set aside or not.
pub fn saved_entries(tab: BrowserTab) -> List<Text> {
  saved = json.decode<Ledger>(tab.stored(:local, "ledger") else return [])
  History { ledger: saved, aside: SetAside() }.latest()
    .map(entry => "{entry.number}: {entry.score()}")
}

// What's saved when every wholesale number is set aside, except for these.
pub fn all_set_aside_but(spared: [Int]) -> Text {
  numbers = List.filled_by(9999, i => i + 1).filter(number => not spared.has(number))
  `{"numbers":` + json.encode(numbers) + "}"
}

pub fn is_asking(tab: BrowserTab) -> Bool { tab.count(role(:dialog)) > 0 }

pub fn is_marked_as_replay(tab: BrowserTab) -> Bool { tab.has_text(css("body"), "wasn't entered") }

// Closing time has a second button of the same name.
pub fn click_in_header(tab: BrowserTab, button: Str) {
  tab.click(css(".masthead button", text: button))
}

pub fn market_name(tab: BrowserTab) -> Text { tab.texts(css(".market-name"))[0] }

pub fn figures(tab: BrowserTab) -> List<Text> { tab.texts(css(".figures dd")) }

pub fn number_in(tab: BrowserTab, selector: Str, name: Str) -> F64 {
  (tab.attribute(css(selector), name) else "").to_float() else panic("{name} isn't a number")
}

// The page saved this before there were wholesale markets, once market 7 was finished.
pub const old_guesses = [20, 60, 90, 150, 160, 170, 220, 250, 300, 400]

pub const old_save = `{"day":{"market":7,"outcomes":[`
  + `{"form":"square","is_part_sold":false,"seen":16,"hidden":14,"guess":20},`
  + `{"form":"triangle","is_part_sold":false,"seen":49,"hidden":35,"guess":60},`
  + `{"form":"ridge","is_part_sold":false,"seen":45,"hidden":70,"guess":90},`
  + `{"form":"triangle","is_part_sold":false,"seen":100,"hidden":120,"guess":150},`
  + `{"form":"steps","is_part_sold":false,"seen":121,"hidden":165,"guess":160},`
  + `{"form":"square","is_part_sold":true,"seen":98,"hidden":210,"guess":170},`
  + `{"form":"ridge","is_part_sold":false,"seen":135,"hidden":420,"guess":220},`
  + `{"form":"wedge","is_part_sold":false,"seen":171,"hidden":444,"guess":250},`
  + `{"form":"square","is_part_sold":true,"seen":156,"hidden":336,"guess":300},`
  + `{"form":"ridge","is_part_sold":false,"seen":150,"hidden":510,"guess":400}`
  + `],"has_looked":false},"best":592}`

pub fn open_old_save() -> BrowserTab {
  tab = open_game("/")
  tab.store(:local, "day", old_save)
  tab.reload()
  tab
}
