// Saves that can't be opened just as they were left.
import json
import test_tabs { BrowserTab, css, open_blank_tab, wait }
import ./rules/fixtures { Fixture, solution }
import ./rules/game { Game }
import ./rules/helpers { played, run_on_as, sides_of }
import ./rules/season { Record, Season }
import ./steps { choose, messages, play_moves, shirts }

with test_tabs

const unreadable = "Your saved season couldn't be read, so a new one has begun."

fn dropped_from(word: Str) -> Text {
  "Your {word} match used a word that's no longer in the list, so its later moves were dropped."
}

fn open_save(text: Str?) -> BrowserTab {
  tab = open_blank_tab()
  tab.store(:local, "muted", "true")
  tab.store(:local, "season", text)
  tab.visit("/")
  tab
}

test "a match that used a word that has gone says that its later moves were dropped" {
  (eat_and_her, he_and_arse) = (sides_of(0b110001, 6), sides_of(0b111100, 6))
  var game = Game("HEATER")
  expect game.part(eat_and_her) and run_on_as(edit game, "HEARSE")
  moves = game.moves() + [:part(he_and_arse)]
  var season = Season { latest: "heater" }
  season.records["heater"] = Record { moves, best: 3 }
  tab = open_save(json.encode(season))
  expect shirts(tab, "road") == "HEARSE" and tab.texts(css(".gold")) == ["EAT & HER"]
  expect messages(tab) == [dropped_from("HEATER")]
  play_moves(tab, "^vvvv^")
  tab.reload()
  expect tab.texts(css(".gold")) == ["EAT & HER", "HE & EARS"] and messages(tab) == []
  tab.click("Matches")
  expect tab.texts(css(".won strong, .won .result")) == ["HEATER", "Won in 3, on par"]
}

test "a save that can't be read gives a new season, and says so" {
  tab = open_save("[oops")
  expect shirts(tab, "road") == "HEART" and messages(tab) == [unreadable]
  play_moves(tab, "^^vvv")
  tab.reload()
  expect tab.texts(css(".gold")) == ["HE & ART"] and messages(tab) == []
}

test "a first visit gets no message" { expect messages(open_save(none)) == [] }

test "wherever a won match stops replaying, and however it's opened, it says so once and stays won" {
  set_time_limit(120s)
  var moves = played("GROAN {solution(Fixture.groan)}").moves()
  kept = each(0..=moves.size)
  told: List<Text> = if kept < moves.size { [dropped_from("GROAN")] } else { [] }

  // Backwards, none of these moves spells a word.
  if edit moves.get(kept) is some(move) {
    match edit move {
      :part(sides) => sides.reverse()
      :run_on(row) => row.reverse()
    }
  }

  way = each("on a visit", "from the list", "by another tab")
  var season = Season { latest: if way == "from the list" { "heart" } else { "groan" } }
  unplayed = json.encode(season)
  season.records["groan"] = Record { moves, best: 2 }
  tab = open_save(if way == "by another tab" { unplayed } else { json.encode(season) })
  if way != "on a visit" { expect messages(tab) == [] }
  if way == "from the list" { choose(tab, "GROAN") }
  if way == "by another tab" { tab.store(:local, "season", json.encode(season)) }
  expect messages(tab) == told

  tab.reload()
  expect messages(tab) == [] and tab.count(css(".passed")) == (kept + 1) / 2
  tab.click("Matches")
  expect tab.texts(css(".won strong, .won .result")) == ["GROAN", "Won in 2, on par"]
}

test "whatever is wrong with an unreadable save, it says so once and keeps a copy" {
  text = each("[oops", "7", `{"latest":"heart","records":{"heart":{"mo`, `{"records":[]}`)
  tab = open_save(text)
  choose(tab, "GROAN")
  expect messages(tab) == [unreadable] and tab.stored(:local, "season.unread") == text
}

test "a message isn't repeated, even if nothing is played before the next visit" {
  tab = open_save("[oops")
  tab.reload()
  expect messages(tab) == []
}

test "a save that's spoiled before the first move is reported once, even with no room to mend it" {
  tab = open_save(none)
  tab.store(:local, "season", "[oops", is_heard: each(true, false))
  tab.set_storage_full(each(false, true))
  if each(false, true) { choose(tab, "HEART") }
  play_moves(tab, "^^vvv OTHER")
  expect messages(tab) == [unreadable] and shirts(tab, "road") == "OTHER"
}

test "a page that still has the season when its save is spoiled loses nothing, and says nothing" {
  tab = open_save(none)
  play_moves(tab, "^^vvv")
  tab.store(:local, "season", "[oops")
  play_moves(tab, "OTHER")
  expect messages(tab) == []
  tab.reload()
  expect messages(tab) == [] and shirts(tab, "road") == "OTHER"
}

test "a message stays until it's dismissed, and the keys still play afterwards" {
  tab = open_save("[oops")
  wait(1m)
  tab.click("Dismiss")
  play_moves(tab, "^^vvv")
  expect messages(tab) == [] and tab.texts(css(".gold")) == ["HE & ART"]
}
