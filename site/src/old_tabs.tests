// A page that's left open while another tab plays with another word list.
import json
import test_tabs { BrowserTab, css }
import ./rules/game { Move }
import ./rules/helpers { played, sides_of }
import ./rules/lineup { cast }
import ./rules/season { Record, Season }
import ./rules/team { Team }
import ./steps { choose, heading, messages, open_after, play_moves, quick_win, shirts }

with test_tabs

fn needs_reloading(word: Str) -> Text {
  "Your {word} match was played with another word list, so this page needs reloading."
}

fn saved_season(tab: BrowserTab) -> Season {
  json.decode<Season>(tab.stored(:local, "season") else return Season {})
}

fn save_elsewhere(tab: BrowserTab, key: Str, record: Record, is_heard: Bool = true) {
  var season = saved_season(tab)
  season.records[key] = record
  season.latest = key
  tab.store(:local, "season", json.encode(season), is_heard: is_heard)
}

// ME & ANT, RAMEN, RAN & ME, CREAM. This page's list has no RAMEN.
fn ramen_win() -> List<Move> {
  parted = played("MEANT ME+ANT")
  ramen = Team { row: cast(parted.team(), "RAMEN", 2), ball: 2 }
  parted.moves()
    + [:run_on(ramen.row), :part(sides_of(0b01100, 5)), :run_on(cast(ramen, "CREAM", 4))]
}

test "RAMEN outlasts whatever is tried on an old page, but not a page that loads without it" {
  tab = open_after("")
  choose(tab, "MEANT")
  record = Record { moves: ramen_win()[..2] }
  save_elsewhere(tab, "meant", record)
  expect messages(tab) == [needs_reloading("MEANT")]
  play_moves(tab, "MEANS")
  for button in ["Take back", "Start again", "Back to kick-off"] { tab.click(button) }
  expect messages(tab) == [needs_reloading("MEANT")]
  expect saved_season(tab).records.get("meant") == record

  tab.reload()
  expect messages(tab) == [
    "Your MEANT match used a word that's no longer in the list, so its later moves were dropped.",
  ]

  expect saved_season(tab).records.get("meant")?.moves == ramen_win()[..1]
}

test "an old page plays HEART as usual, and speaks of MEANT and TEARING as they're opened" {
  tab = open_after("")
  (meant, tearing) = (Record { moves: ramen_win(), best: 2 }, Record { evening: :winter })
  save_elsewhere(tab, "meant", meant)
  save_elsewhere(tab, "tearing", tearing)
  play_moves(tab, quick_win)
  expect messages(tab) == [] and heading(tab) == "Goal! You won in 2 cars, on par"
  for word in ["MEANT", "TEARING"] { choose(tab, word) }
  expect messages(tab) == [needs_reloading("TEARING"), needs_reloading("MEANT")]
  records = saved_season(tab).records
  expect records.get("heart")?.best == 2
  expect records.get("meant") == meant and records.get("tearing") == tearing
}
