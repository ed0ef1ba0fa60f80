import json
import test_tabs { css, open_tab }
import ./rules/helpers { having_won }
import ./rules/season { Record, Season }
import ./steps {
  choose, heading, open_after, play_moves, quick_win, results, shirts, six_partings, type_word,
}

with test_tabs

test "a match is kept through a reload, and while another is played" {
  tab = open_after("^^vvv OTHER ^vvv^")
  choose(tab, "PIRATE")
  tab.reload()
  expect shirts(tab, "road") == "PIRATE" and tab.count(css(".gold")) == 0
  choose(tab, "HEART")
  expect tab.texts(css(".gold")) == ["HE & ART", "OR & THE"] and shirts(tab, "near") == "THE"
}

test "the best result outlasts a slower win" {
  tab = open_after(quick_win)
  tab.click("Start again")
  tab.click("Back to kick-off")
  play_moves(tab, "{six_partings} EARTH")
  expect results(tab, "cup")[..3] == ["HEART: Won in 2, on par", "GROAN: Par 2", "MEANT: Par 2"]
}

test "a match that ends at dusk is still to be won" {
  tab = open_after("{six_partings} THERE")
  expect results(tab, "cup")[..3] == ["HEART: Par 2", "GROAN: Par 2", "MEANT: Par 2"]
}

test "a double click on the winning move doesn't skip the goal" {
  tab = open_after("^^vvv OTHER ^vvv^")
  type_word(tab, "EARTH")
  tab.click("Play on")
  expect heading(tab).starts_with("Goal!") and tab.is_disabled("Next match")
}

test "two tabs that play at once both keep their wins" {
  set_time_limit(120s)
  (first, second) = (open_tab("/"), open_tab("/"))
  choose(second, "GROAN")
  play_moves(first, "^^vvv OTHER")
  play_moves(second, "^v^vv WAGON ^^^vv WRONG")
  play_moves(first, "^vvv^ EARTH")
  first.click("Next match")
  expect shirts(first, "road") == "MEANT"
  expect results(second, "cup")[..3]
    == ["HEART: Won in 2, on par", "GROAN: Won in 2, on par", "MEANT: Par 2"]
}

test "a tab that was left open doesn't wipe the moves that another has played" {
  idle = open_tab("/")
  busy = open_after("^^vvv OTHER")
  idle.press("up")
  idle.click("Take back")
  busy.reload()
  expect busy.texts(css(".gold")) == ["HE & ART"] and shirts(busy, "road") == "OTHER"
}

test "a match can be played with a damaged save, and no room for a new one" {
  tab = open_tab("/")
  tab.store(:local, "season", "[oops")
  tab.reload()
  tab.set_storage_full(true)
  play_moves(tab, quick_win)
  expect heading(tab).starts_with("Goal!")
}

test "a saved result that no match could have isn't taken for a win" {
  var season = Season {}
  season.records["heart"] = Record { best: each(Int.min_value(), -3, 7) }
  season.records["groan"] = Record { best: 6 }
  tab = open_after("")
  tab.store(:local, "season", json.encode(season))
  expect results(tab, "cup")[..3] == ["HEART: Par 2", "GROAN: Won in 6, 4 over par", "MEANT: Par 2"]
  play_moves(tab, quick_win)
  expect results(tab, "cup")[0] == "HEART: Won in 2, on par"
}

test "a saved match plays on when there's no more room, and is saved once there is" {
  tab = open_after("^^vvv")
  tab.set_storage_full(true)
  play_moves(tab, "OTHER ^vvv^")
  tab.set_storage_full(false)
  play_moves(tab, "EARTH")
  tab.reload()
  expect heading(tab).starts_with("Goal!")
}

test "the last win lifts its cup, and all three" {
  tab = open_after("")
  tab.store(:local, "season", json.encode(having_won(Fixture.all[1..])))
  tab.click("Matches")
  expect tab.count(css(".lifted")) == 2
  tab.click("Close")
  play_moves(tab, quick_win)
  expect tab.is_visible("All three cups are yours!")
  tab.click("Next match")
  expect tab.count(css(".lifted")) == 3
}

test "NEAREST is won on par by SENATOR, PARENTS and EASTERN" {
  tab = open_after("")
  choose(tab, "NEAREST")
  expect tab.texts(css(".venue")) == ["Victoria Parade · par 3"]
  play_moves(tab, "^vvv^v^ SENATOR ^^v^^vv PARENTS ^^vvvvv EASTERN")
  expect tab.texts(css(".gold")) == ["NET & EARS", "SEAT & NOR", "PA & RENTS", "THE EASTERN"]
  expect heading(tab) == "Goal! You won in 3 cars, on par"
}

test "a best result keeps its cars when the par falls" {
  tab = open_after("")
  tab.store(:local, "season", `{"latest":"heart","records":{"nearest":{"moves":[],"best":4}}}`)
  tab.click("Matches")
  expect tab.texts(css(".won .result")) == ["Won in 4, 1 over par"]
}
