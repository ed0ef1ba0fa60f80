// Saves that can't be opened just as they were left.
import json
import test_tabs { BrowserTab, css, open_blank_tab }
import ./rules/game { Game }
import ./rules/helpers { run_on_as, sides_of }
import ./rules/season { Record, Season }
import ./steps { play_moves, shirts }

with test_tabs

const unreadable = "Your saved season couldn't be read, so a new one has begun."

fn dropped_from(word: Str) -> Text {
  "Your {word} match used a word that's no longer in the list, so its later moves were dropped."
}

fn open_save(text: Str?) -> BrowserTab {
  tab = open_blank_tab()
  tab.store(:local, "muted", "true")
  tab.store(:local, "season", text)
  tab.visit("/")
  tab
}

fn messages(tab: BrowserTab) -> List<Text> { tab.texts(css(".toasts [data-kind]")) }

test "a match that used a word that has gone says that its later moves were dropped" {
  (eat_and_her, he_and_arse) = (sides_of(0b110001, 6), sides_of(0b111100, 6))
  var game = Game("HEATER")
  expect game.part(eat_and_her) and run_on_as(edit game, "HEARSE")
  moves = game.moves() + [:part(he_and_arse)]
  var season = Season { latest: "heater" }
  season.records["heater"] = Record { moves, best: 3 }
  tab = open_save(json.encode(season))
  expect shirts(tab, "road") == "HEARSE" and tab.texts(css(".gold")) == ["EAT & HER"]
  expect messages(tab) == [dropped_from("HEATER")]
  play_moves(tab, "^vvvv^")
  tab.reload()
  expect tab.texts(css(".gold")) == ["EAT & HER", "HE & EARS"] and messages(tab) == []
  tab.click("Matches")
  expect tab.texts(css(".won strong, .won .result")) == ["HEATER", "Won in 3, on par"]
}

test "a save that can't be read gives a new season, and says so" {
  tab = open_save("[oops")
  expect shirts(tab, "road") == "HEART" and messages(tab) == [unreadable]
  play_moves(tab, "^^vvv")
  tab.reload()
  expect tab.texts(css(".gold")) == ["HE & ART"] and messages(tab) == []
}

test "a first visit gets no message" { expect messages(open_save(none)) == [] }
