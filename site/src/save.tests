// Saves that are sound, old or damaged, and storage that's full.
import json
import test_tabs { css, open_tab, wait }
import ./rules/helpers { played }
import ./rules/season { Record, Season }
import ./steps {
  choose, heading, messages, open_after, open_muted, play_moves, quick_win, results, shirts,
}

with test_tabs

const unreadable = "Your saved season couldn't be read, so a new one has begun."

test "a first visit gets no message" { expect messages(open_muted()) == [] }

test "a match is kept through a reload, and while another is played" {
  tab = open_after("^^vvv OTHER ^vvv^")
  choose(tab, "PIRATE")
  tab.reload()
  expect shirts(tab, "road") == "PIRATE" and tab.count(css(".gold")) == 0
  choose(tab, "HEART")
  expect tab.texts(css(".gold")) == ["HE & ART", "OR & THE"] and shirts(tab, "near") == "THE"
}

test "a save from before there were days and friendlies keeps everything" {
  moves = json.encode(played("GROAN GO+RAN WAGON").moves())
  tab = open_muted(save: `{"latest":"groan","records":{"groan":{"best":3,"moves":` + moves + "}}}")
  expect shirts(tab, "road") == "WAGON" and messages(tab) == []
  expect results(tab, "cup")[1] == "GROAN: Won in 3, 1 over par"
}

test "a save from before there was winter opens where it was, with six cars" {
  game = played("HEART HE+ART OTHER OR+THE THERE THE+RE OTHER OR+THE THERE THE+RE OTHER")
  moves = json.encode(game.moves())
  tab = open_after("")
  tab.store(:local, "season", `{"latest":"heart","records":{"heart":{"moves":` + moves + "}}}")
  tab.reload()
  expect shirts(tab, "road") == "OTHER" and messages(tab) == []
  expect tab.texts(css(".scoreboard p")) == ["Jubilee Street · par 2", "1 car till dusk"]
}

test "a save that can't be read gives a new season, and says so" {
  tab = open_muted(save: "[oops")
  expect shirts(tab, "road") == "HEART" and messages(tab) == [unreadable]
  play_moves(tab, "^^vvv")
  tab.reload()
  expect tab.texts(css(".gold")) == ["HE & ART"] and messages(tab) == []
}

test "whatever is wrong with an unreadable save, it says so once and keeps a copy" {
  text = each("[oops", "7", `{"latest":"heart","records":{"heart":{"mo`, `{"records":[]}`)
  tab = open_muted(save: text)
  choose(tab, "GROAN")
  expect messages(tab) == [unreadable] and tab.stored(:local, "season.unread") == text
}

test "a message isn't repeated, even if nothing is played before the next visit" {
  tab = open_muted(save: "[oops")
  tab.reload()
  expect messages(tab) == []
}

test "a save that's spoiled before the first move is reported once, even with no room to mend it" {
  tab = open_muted()
  tab.store(:local, "season", "[oops", is_heard: each(true, false))
  tab.set_storage_full(each(false, true))
  if each(false, true) { choose(tab, "HEART") }
  play_moves(tab, "^^vvv OTHER")
  expect messages(tab) == [unreadable] and shirts(tab, "road") == "OTHER"
}

test "a page that still has the season when its save is spoiled loses nothing, and says nothing" {
  tab = open_muted()
  play_moves(tab, "^^vvv")
  tab.store(:local, "season", "[oops")
  play_moves(tab, "OTHER")
  expect messages(tab) == []
  tab.reload()
  expect messages(tab) == [] and shirts(tab, "road") == "OTHER"
}

test "a message stays until it's dismissed, and the keys still play afterwards" {
  tab = open_muted(save: "[oops")
  wait(1m)
  tab.click("Dismiss")
  play_moves(tab, "^^vvv")
  expect messages(tab) == [] and tab.texts(css(".gold")) == ["HE & ART"]
}

test "a saved result that no match could have isn't taken for a win" {
  var season = Season {}
  season.records["heart"] = Record { best: each(Int.min_value(), -3, 7) }
  season.records["groan"] = Record { best: 6 }
  tab = open_after("")
  tab.store(:local, "season", json.encode(season))
  expect results(tab, "cup")[..3] == ["HEART: Par 2", "GROAN: Won in 6, 4 over par", "MEANT: Par 2"]
  play_moves(tab, quick_win)
  expect results(tab, "cup")[0] == "HEART: Won in 2, on par"
}

test "a match can be played with a damaged save, and no room for a new one" {
  tab = open_tab("/")
  tab.store(:local, "season", "[oops")
  tab.reload()
  tab.set_storage_full(true)
  play_moves(tab, quick_win)
  expect heading(tab).starts_with("Goal!")
}

test "a saved match plays on when there's no more room, and is saved once there is" {
  tab = open_after("^^vvv")
  tab.set_storage_full(true)
  play_moves(tab, "OTHER ^vvv^")
  tab.set_storage_full(false)
  play_moves(tab, "EARTH")
  tab.reload()
  expect heading(tab).starts_with("Goal!")
}
