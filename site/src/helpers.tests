// Steps and readings that the page tests share.
import test_tabs { BrowserTab, css, open_blank_tab, wait }

// Few frames are drawn, which makes a long game quick.
pub fn open_game(address: Str = "/") -> BrowserTab {
  tab = open_blank_tab()
  tab.set_frame_rate(5)
  tab.visit(address)
  tab
}

pub fn guess(tab: BrowserTab, number: Int) {
  tab.type("How many oranges?", "{number}")
  tab.click("Count them")
}

pub fn figures(tab: BrowserTab) -> List<Text> { tab.texts(css(".figures dd")) }
