// A look lasts for five seconds, however it's broken off.
import random
import test_tabs { BrowserTab, css, open_tab, role, wait }
import ../helpers { answer, click_in_header, figures, guess, open_game, play }

with test_tabs

const times_up = "Time's up. Count the inside too."

// The shutter has just gone up on market 7's second stack, which holds 84.
fn open_second_look() -> BrowserTab {
  tab = open_game()
  tab.set_frame_rate(50)
  play(tab, [30])
  tab.click("Next stack")
  wait(900ms)
  tab
}

// After Escape the button has the focus, and so shows a tooltip with the same words.
fn ask(tab: BrowserTab) { tab.click(role(:button, "New market")) }

pub fn is_on_show(tab: BrowserTab) -> Bool {
  tab.count(css(".shutter")) == 0 and tab.count(css(".orange")) > 0
}

pub fn is_shut_away(tab: BrowserTab) -> Bool {
  tab.attribute(css(".shutter"), "transform") == "translate(0 0)" and tab.count(css(".orange")) == 0
}

fn expect_on_show_for(tab: BrowserTab, time: Duration) {
  wait(time - 50ms)
  expect is_on_show(tab)
  wait(100ms)
  expect not is_on_show(tab)
  wait(300ms)
  expect is_shut_away(tab) and tab.is_visible(times_up)
}

test "a stack shows for five seconds, and then it's gone behind the shutter" {
  tab = open_tab("/")
  tab.click("Show the first stack")
  expect tab.texts(css(".shutter text")) == ["Ready?"]
  wait(1s)
  expect tab.count(css(".shutter")) == 0 and tab.texts(css(".countdown text")) == ["5"]
  wait(4800ms)
  expect tab.count(css(".shutter")) == 0 and tab.texts(css(".countdown text")) == ["1"]
  wait(500ms)
  expect tab.texts(css(".shutter text")) == ["How many?"]
  expect tab.count(css(".orange")) == 0
  expect tab.is_focused("How many oranges?")
}

test "the look waits while the tab is hidden" {
  tab = open_game()
  tab.click("Show the first stack")
  wait(2s)
  tab.hide()
  wait(1m)
  tab.show()
  wait(1s)
  expect tab.is_visible("Have a good look.")
}

test "a look waits while the player is in the back room" {
  tab = open_game()
  tab.click("Show the first stack")
  wait(2s)
  tab.click("Back room")
  wait(1m)
  tab.click("Market stall")
  expect tab.is_visible("Have a good look.") and tab.count(css(".orange")) == 30
  wait(5s)
  expect tab.count(css(".orange")) == 0
}

test "the look waits behind the shutter for the question, and Stay keeps its time and the guess" {
  tab = open_second_look()
  wait(1500ms)
  expect tab.texts(css(".countdown text")) == ["4"]
  tab.type("How many oranges?", "80")
  ask(tab)
  expect is_shut_away(tab)
  wait(10s)
  expect is_shut_away(tab) and tab.texts(css(".panel [role=status]")) == ["Have a good look."]

  tab.click("Stay")
  expect is_on_show(tab) and tab.texts(css(".countdown text")) == ["4"]
  expect tab.value("How many oranges?") == "80"
  wait(5s)
  expect tab.is_visible(times_up)
  tab.click("Count them")
  tab.click("Skip the count")
  expect figures(tab)[2..] == ["84", "80"] and tab.texts(css(".result")) == ["4 too few +95 points"]
}

test "a look that's been watched for a second three times over has two seconds left" {
  tab = open_second_look()
  for _ in 0..3 {
    wait(1s)
    ask(tab)
    wait(10s)
    tab.press("escape")
  }

  expect_on_show_for(tab, 2s)
}

test "Stay doesn't bring back a look that's over, and a new market's first look is whole" {
  tab = open_second_look()
  wait(6s)
  ask(tab)
  tab.click("Stay")
  expect is_shut_away(tab) and tab.is_visible(times_up)
  wait(1s)
  expect is_shut_away(tab) and tab.is_visible(times_up)

  ask(tab)
  tab.click("Leave this market")
  tab.click("Show the first stack")
  expect_on_show_for(tab, 900ms + 5s)
}

test "leaving during a look gives the new market's first stack its whole five seconds" {
  tab = open_second_look()
  wait(2s)
  ask(tab)
  wait(10s)
  tab.click("Leave this market")
  expect not tab.is_visible("Market 7")
  tab.click("Show the first stack")
  expect_on_show_for(tab, 900ms + 5s)
}

test "Stay doesn't bring back a look that another tab has ended" {
  first = open_second_look()
  ask(first)
  second = open_game("/")
  answer(second, 84)
  second.click("Next stack")
  first.click("Stay")
  expect first.is_visible("Stack 3 of 10") and is_shut_away(first) and first.is_visible(times_up)
}

test "a count goes on behind the question" {
  tab = open_second_look()
  guess(tab, 84)
  ask(tab)
  wait(10s)
  expect is_on_show(tab) and tab.texts(css(".result")) == ["Exactly right! +100 points"]
  tab.click("Stay")
  expect tab.is_visible("Next stack")
}

pub type Break = stay | escape | back_room | question_in_back_room

pub fn take_break(tab: BrowserTab, kind: Break, time: Duration) {
  match kind {
    :stay | :escape => {
      ask(tab)
      expect is_shut_away(tab)
      wait(time)
      expect is_shut_away(tab)
      if kind == :stay { tab.click("Stay") } else { tab.press("escape") }
    }
    :back_room | :question_in_back_room => {
      tab.click("Back room")
      if kind == :question_in_back_room {
        ask(tab)
        tab.click("Stay")
      }

      wait(time)
      tab.click("Market stall")
    }
  }
}

// The shutter is up 900 ms into a look, and takes 300 ms to come down after it.
test "however often a look is broken off, the stack is on show for five seconds in all" {
  set_time_limit(120s)
  var rng = random.new(each(1..=3))
  tab = open_game()
  play(tab, [30])
  tab.click("Next stack")

  // It's odd, so it never lands on one of the limits below.
  var watched = 1ms
  wait(watched)
  while watched < 7s {
    take_break(tab, Break.all[rng.below(Break.all.size)], 1ms * rng.below(3000))
    expect is_on_show(tab) == (900ms < watched < 900ms + 5s)
    expect tab.is_visible(times_up) == (watched > 900ms + 5s + 300ms)
    if is_on_show(tab) {
      (left, _) = (tab.attribute(css(".countdown .left"), "stroke-dasharray") else "").cut(' ')
      expect ((left.to_float() else -1.0) - (900ms + 5s - watched).float_seconds()).abs() < 0.01
    }

    glimpse = 2ms * rng.below(250)
    wait(glimpse)
    watched += glimpse
  }
}

test "after Stay or Escape during a look, the keyboard goes on typing the guess" {
  tab = open_second_look()
  click_in_header(tab, "Wholesale")
  expect is_shut_away(tab)
  tab.click("Stay")
  for key in ["8", "0"] { tab.press(key) }
  expect tab.value("How many oranges?") == "80"

  ask(tab)
  for key in ["escape", "1"] { tab.press(key) }
  expect tab.value("How many oranges?") == "801"
}

test "on a touch screen, Stay doesn't bring the keyboard up over the stack" {
  tab = open_game(has_touch_screen: true)
  play(tab, [30])
  tab.tap("Next stack")
  wait(1s)
  ask(tab)
  tab.tap("Stay")
  expect is_on_show(tab) and not tab.is_focused("How many oranges?")
  wait(6s)
  expect tab.is_focused("How many oranges?")
}
