// Steps and readings that the page tests share.
import test_tabs { BrowserTab, css, open_blank_tab, wait }

// Few frames are drawn, which makes a long game quick.
pub fn open_game(address: Str = "/?market=7") -> BrowserTab {
  tab = open_blank_tab()
  tab.set_frame_rate(5)
  tab.visit(address)
  tab
}

pub fn guess(tab: BrowserTab, number: Int) {
  tab.type("How many oranges?", "{number}")
  tab.click("Count them")
}

// Answers the stack that's showing, and goes straight to the end of its count.
pub fn answer(tab: BrowserTab, number: Int) {
  guess(tab, number)
  tab.click("Skip the count")
}

// Plays from the start of a day, with these guesses.
pub fn play(tab: BrowserTab, guesses: [Int]) {
  for round, number in guesses {
    tab.click(if round == 0 { "Show the first stack" } else { "Next stack" })
    answer(tab, number)
  }
}

pub fn figures(tab: BrowserTab) -> List<Text> { tab.texts(css(".figures dd")) }

pub fn number_in(tab: BrowserTab, selector: Str, name: Str) -> F64 {
  (tab.attribute(css(selector), name) else "").to_float() else panic("{name} isn't a number")
}
