// Steps and readings that the ledger's page tests share.
import test_tabs { BrowserTab, css }

// What the ledger shows. Each of `shapes` is a row of its table, less the shape's name.
pub data Shown { numbers: List<Text>, scores: List<Text>, shapes: List<Text>, fooling: List<Text> }

pub fn read_ledger(tab: BrowserTab) -> Shown {
  tab.click("Ledger")
  shown = Shown {
    numbers: tab.texts(css(".entry-number")),
    scores: tab.texts(css(".entry-score")),
    shapes: tab.texts(css("tbody td")).chunks(4).list().map(row => row[1..].join(" ")),
    fooling: tab.texts(css(".fooling")),
  }

  expect tab.has_text(css("main"), "To fill it, finish a day") == shown.scores.is_empty()
  expect tab.is_visible("Start afresh") == not shown.scores.is_empty()
  tab.click("Market stall")
  shown
}

pub const nothing = Shown { numbers: [], scores: [], shapes: [], fooling: [] }
pub const no_shape = "No shape fools you more than another"

pub fn open_question(tab: BrowserTab) {
  tab.click("Ledger")
  tab.click("Start afresh")
  expect tab.is_visible("Start the ledger afresh?")
}

pub fn agree(tab: BrowserTab) { tab.click(css("dialog button", text: "Start afresh")) }

pub fn start_afresh(tab: BrowserTab) {
  open_question(tab)
  agree(tab)
}
