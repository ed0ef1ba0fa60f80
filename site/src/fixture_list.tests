import json
import test_tabs { css }
import ./rules/helpers { having_won }
import ./steps {
  choose, heading, open_after, play_moves, quick_win, results, six_partings, type_word,
}

with test_tabs

test "the best result outlasts a slower win" {
  tab = open_after(quick_win)
  tab.click("Start again")
  tab.click("Back to kick-off")
  play_moves(tab, "{six_partings} EARTH")
  expect results(tab, "cup")[..3] == ["HEART: Won in 2, on par", "GROAN: Par 2", "MEANT: Par 2"]
}

test "a match that ends at dusk is still to be won" {
  tab = open_after("{six_partings} THERE")
  expect results(tab, "cup")[..3] == ["HEART: Par 2", "GROAN: Par 2", "MEANT: Par 2"]
}

test "a double click on the winning move doesn't skip the goal" {
  tab = open_after("^^vvv OTHER ^vvv^")
  type_word(tab, "EARTH")
  tab.click("Play on")
  expect heading(tab).starts_with("Goal!") and tab.is_disabled("Next match")
}

test "the last win lifts its cup, and all three" {
  tab = open_after("")
  tab.store(:local, "season", json.encode(having_won(Fixture.all[1..])))
  tab.click("Matches")
  expect tab.count(css(".lifted")) == 2
  tab.click("Close")
  play_moves(tab, quick_win)
  expect tab.is_visible("All three cups are yours!")
  tab.click("Next match")
  expect tab.count(css(".lifted")) == 3
}

test "NEAREST is won on par by SENATOR, PARENTS and EASTERN" {
  tab = open_after("")
  choose(tab, "NEAREST")
  expect tab.texts(css(".venue")) == ["Victoria Parade · par 3"]
  play_moves(tab, "^vvv^v^ SENATOR ^^v^^vv PARENTS ^^vvvvv EASTERN")
  expect tab.texts(css(".gold")) == ["NET & EARS", "SEAT & NOR", "PA & RENTS", "THE EASTERN"]
  expect heading(tab) == "Goal! You won in 3 cars, on par"
}
