import test_tabs { BrowserTab, css, wait }
import /test/legibility
import ../game/today { Phase }
import ../helpers { figures, open_game }

with test_tabs

test "the figures, the picture and the chart follow the controls" {
  tab = open_game()
  tab.click("Back room")
  expect figures(tab) == ["64", "140", "204"]
  expect tab.has_text(css(".evidence"), "puts 4.0 times as much in view, and hides 9.2 times")

  tab.type("Shape", "Triangular pyramid")
  tab.type("Rows", "5")
  expect figures(tab) == ["25", "10", "35"]
  expect tab.count(css(".orange.painted")) == 25 and tab.count(css(".orange.ripe")) == 10
  expect tab.attribute(css(".bar:not(.faded)"), "data-tip") == "25 in view + 10 hidden = 35"
  expect tab.name_of(css(".chart")).ends_with("10, 20, 35, 56, 84, 120, 165, 220, 286, 364")

  tab.type("Sold", "40")
  expect figures(tab)[2] == "21" and tab.count(css(".orange")) == 21
}

test "corner steps are laid out with their sums, and the chart marks their size and has no guesses" {
  tab = open_game()
  tab.click("Back room")
  tab.type("Shape", "Corner steps")
  tab.type("Rows", "7")
  tab.type("Take the stack apart", "100")
  expect figures(tab) == ["49", "35", "84"]
  expect tab.texts(css(".layer-total")).reversed() == ["1", "9", "25", "49"]
  expect tab.texts(css(".working")).reversed() == ["1 × 1", "3 × 3", "5 × 5", "7 × 7"]

  expect tab.texts(css(".chart .name")).join(" ") == "3 4 5 6 7 8 9 10 11 12"
  expect tab.texts(css(".chart .name.current")) == ["7"] and tab.count(css(".chart .points")) == 0
  expect tab.texts(css(".legend li")) == ["In view: the skin", "Hidden: the inside"]
}

test "every shape can be built at its smallest, with the most sold" {
  tab = open_game()
  tab.click("Back room")
  tab.type("Rows", "3")
  tab.type("Sold", "60")
  tab.type("Take the stack apart", "100")
  for (shape, left) in [
    ("Square pyramid", 6), ("Triangular pyramid", 4), ("Long ridge", 16), ("Corner steps", 4),
    ("Corner wedge", 3),
  ] {
    tab.type("Shape", shape)
    expect figures(tab)[2] == "{left}" and tab.count(css(".orange")) == left
  }
}

// Nothing is drawn here, so it can try every setting of the controls.
test "every stack that the controls allow can be built and counted, and its count read" {
  set_time_limit(120s)
  shape_name = each(Form.all)
  for rows in least_side..=most_side {
    shape = shape_of(shape_name, u8(rows))
    whole = shape.places().size
    for percent in 0..=60 by 5 {
      shown = Exhibit(stack_of(shape, percent))
      expect shown.count.total() == whole - whole * percent / 100
      expect legibility.is_legible_laid_out(shown)
    }
  }
}

// All that the page shows, with what's in its fields and where its sliders stand.
fn expect_to_return_to_the_same(tab: BrowserTab, from: Str, by_way_of: Str) {
  before = tab.screen()
  tab.click(by_way_of)
  tab.click(from)
  expect tab.screen() == before
}

test "each room is just as it was left, at every stage of a round" {
  tab = open_game()
  tab.click("Show the first stack")
  stage = each(Phase.looking, Phase.guessing, Phase.counting, Phase.counted)
  tab.type("How many oranges?", "28")
  if stage != :looking { wait(7s) }
  if stage is :counting | :counted { tab.click("Count them") }
  if stage == :counted {
    tab.click("Skip the count")
    tab.type("Take the stack apart", "40")
  }

  expect_to_return_to_the_same(tab, "Market stall", "Back room")

  tab.click("Back room")
  for (control, setting) in [
    ("Shape", "Long ridge"),
    ("Rows", "4"),
    ("Sold", "20"),
    ("Take the stack apart", "40"),
  ] {
    tab.type(control, setting)
  }

  expect_to_return_to_the_same(tab, "Back room", "Market stall")
}
