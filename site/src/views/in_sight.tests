// The stack stays in sight in a small window, and then the field does.
import random
import test_tabs { BoundingBox, BrowserTab, css, wait }
import ../helpers { jump_to, open_game, wholesale }
import ./play { Break, is_on_show, is_shut_away, take_break }

with test_tabs

fn is_in_window(box: BoundingBox, width: Int, height: Int) -> Bool {
  0.0 <= box.x
    and box.x + box.width <= F64(width)
    and 0.0 <= box.y
    and box.y + box.height <= F64(height)
}

fn oranges_in_window(tab: BrowserTab, width: Int, height: Int) -> Int {
  tab.bounding_boxes(css(".orange")).count(orange => is_in_window(orange, width, height))
}

// The look at market 7's first stack, which holds 30, began a second ago.
fn open_first_look(width: Int, height: Int) -> BrowserTab {
  tab = open_game()
  tab.resize(width, height)
  tab.press("enter")
  wait(1s)
  tab
}

test "in a small window, typing leaves the stack in sight, and the field shows after the shutter" {
  set_time_limit(120s)
  (width, height) = each((546, 264), (320, 256), (568, 320), (600, 300), (1280, 800))
  tab = open_first_look(width, height)
  for key in ["3", "0"] {
    tab.press(key)
    expect oranges_in_window(tab, width, height) == 30
  }

  for _ in 0..4 {
    wait(1200ms)
    expect is_on_show(tab) and oranges_in_window(tab, width, height) == 30
  }

  wait(1s)
  expect is_shut_away(tab) and is_in_window(tab.bounding_box(css("input")), width, height)
  expect tab.value("How many oranges?") == "30"
  tab.press("enter")
  wait(10s)
  expect tab.texts(css(".result")) == ["Exactly right! +100 points"]
}

test "in a small window a guess can still come early, and the next stack stays in sight too" {
  set_time_limit(120s)
  tab = open_first_look(546, 264)
  for key in ["3", "0", "enter"] { tab.press(key) }
  expect tab.is_visible("Skip the count") and oranges_in_window(tab, 546, 264) == 30
  wait(10s)
  expect tab.texts(css(".result")) == ["Exactly right! +100 points"]

  tab.press("enter")
  wait(1s)
  tab.press("8")
  expect tab.value("How many oranges?") == "8" and oranges_in_window(tab, 546, 264) == 84
}

// There's no digit but 0, so that Enter is always refused and the look goes on.
const stray_keys: List<Text> = [
  "0", "x", "space", "backspace", "delete", "left", "right", "up", "down", "home", "end", "ctrl+a",
  "enter", "pagedown",
]

// The tenth stack of wholesale 2 has 15 layers, and takes the whole height of the stall.
test "in any window, no key takes any of the stack out of sight, and then the field shows" {
  set_time_limit(120s)
  var rng = random.new(each(1..=2))
  tab = open_game("/")
  for (least_width, most_width) in [(320, 608), (609, 896), (897, 1400)] {
    for (least_height, most_height) in [(180, 260), (261, 511), (512, 900)] {
      (width, height) =
        (rng.between(least_width, most_width), rng.between(least_height, most_height))
      tab.resize(width, height)
      jump_to(tab, wholesale(2), 10)
      wait(1s)
      if rng.below(2) == 0 { take_break(tab, Break.all[rng.below(Break.all.size)], 1s) }

      var keys = stray_keys
      rng.shuffle(edit keys)
      for key in keys + ["tab", "space", "shift+tab", "0"] {
        tab.press(key)
        expect tab.bounding_boxes(css(".layer")).all(layer => is_in_window(layer, width, height))
      }

      expect is_on_show(tab)
      wait(6s)
      expect is_shut_away(tab) and is_in_window(tab.bounding_box(css("input")), width, height)
    }
  }
}
