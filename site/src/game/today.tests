// The day lasts through reloads, and every tab follows it.
import test_tabs { css, wait }
import ../helpers {
  answer, figures, finish, guess, guesses_at, is_marked_as_replay, old_guesses, open_game,
  open_old_save, play, saved_entries,
}
import ../rules/shape { Form }

with test_tabs

test "a reload keeps the day's guesses, and goes on with the next stack" {
  tab = open_game()
  play(tab, [30, 42])
  tab.reload()
  expect tab.count(css(".bar")) == 2 and tab.texts(css(".score")) == ["150 points"]
  tab.click("Show stack 3")
  answer(tab, 100)
  expect figures(tab) == ["45", "70", "115", "100"]
}

test "a reload doesn't give a second look" {
  tab = open_game()
  tab.click("Show the first stack")
  wait(2s)
  tab.reload()
  expect tab.count(css(".orange")) == 0 and tab.is_visible("How many?")
  answer(tab, 25)
  expect figures(tab) == ["16", "14", "30", "25"]
}

test "a reload during the count doesn't give a second guess" {
  tab = open_game()
  tab.click("Show the first stack")
  guess(tab, 15)
  tab.reload()
  expect tab.texts(css(".score")) == ["50 points"] and tab.is_visible("Show stack 2")
}

test "two tabs share one day, and a guess that's half typed in one isn't used for another stack" {
  (first, second) = (open_game(), open_game("/"))
  first.click("Show the first stack")
  second.type("How many oranges?", "29")
  answer(first, 15)
  expect second.is_visible("Show stack 2")

  first.click("Next stack")
  expect second.is_visible("Stack 2 of 10") and second.value("How many oranges?") == ""
  answer(second, 84)
  expect first.is_visible("Show stack 3") and first.count(css(".countdown")) == 0
  expect first.texts(css(".score")) == ["150 points"]
}

test "the game goes on when nothing can be saved" {
  tab = open_game()
  tab.set_storage_full(true)
  play(tab, [30, 84])
  expect tab.texts(css(".score")) == ["200 points"]

  tab.click("New market")
  tab.click("Leave this market")
  expect not tab.is_visible("Market 7") and tab.is_visible("Show the first stack")
}

test "a saved day that makes no sense is ignored" {
  tab = open_game("/")
  tab.store(:local, "day", each("oranges", `{"day":{"market":0,"outcomes":[],"has_looked":true}}`))
  tab.reload()
  expect tab.is_visible("Show the first stack")
}

test "a tab that's counting follows another to a new market" {
  (first, second) = (open_game(), open_game("/"))
  first.click("Show the first stack")
  guess(first, 30)
  second.click("New market")
  second.click("Leave this market")
  wait(1s)
  expect first.is_visible("Show the first stack") and first.count(css(".bar")) == 0
}

test "an old save loads as a street market's, and each kind keeps its own best score" {
  set_time_limit(120s)
  tab = open_old_save()
  expect tab.is_visible("Market 7") and figures(tab) == ["592 / 1000", "592"]

  tab.visit("/?wholesale=7")
  expect saved_entries(tab) == []
  finish(tab, guesses_at(7, doubled: Form.all))
  expect figures(tab) == ["500 / 1000", "500"]

  tab.visit("/?wholesale=8")
  finish(tab, guesses_at(8))
  expect figures(tab) == ["1000 / 1000", "1000"]

  tab.visit("/?market=7")
  finish(tab, old_guesses)
  expect figures(tab) == ["592 / 1000", "592"]
  expect saved_entries(tab) == ["7: 500", "8: 1000"] and not is_marked_as_replay(tab)
}
