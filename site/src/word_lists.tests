// Saves that were made with another word list.
import json
import random
import test_tabs { BrowserTab, css }
import ./rules/fixtures { Fixture, solution }
import ./rules/game { Game, Move }
import ./rules/helpers { january, played, run_on_as, sides_of, spoil }
import ./rules/lineup { cast }
import ./rules/season { Record, Season }
import ./rules/team { Team }
import ./steps {
  choose, choose_day, dropped_from, follow_nan, heading, january_clock, messages, needs_reloading,
  open_after, open_muted, play_moves, quick_win, results, save_of, saved_season, shirts,
  start_friendly, streaks,
}

with test_tabs

fn save_elsewhere(tab: BrowserTab, key: Str, record: Record, is_heard: Bool = true) {
  var season = saved_season(tab)
  season.records[key] = record
  season.latest = key
  tab.store(:local, "season", json.encode(season), is_heard: is_heard)
}

// ME & ANT, RAMEN, RAN & ME, CREAM. This page's list has no RAMEN.
fn ramen_win() -> List<Move> {
  parted = played("MEANT ME+ANT")
  ramen = Team { row: cast(parted.team(), "RAMEN", 2), ball: 2 }
  parted.moves()
    + [:run_on(ramen.row), :part(sides_of(0b01100, 5)), :run_on(cast(ramen, "CREAM", 4))]
}

// What's already in the save as a page loads.

test "a match that used a word that has gone says that its later moves were dropped" {
  (eat_and_her, he_and_arse) = (sides_of(0b110001, 6), sides_of(0b111100, 6))
  var game = Game("HEATER")
  expect game.part(eat_and_her) and run_on_as(edit game, "HEARSE")
  moves = game.moves() + [:part(he_and_arse)]
  tab = open_muted(save: save_of("heater", Record { moves, best: 3 }))
  expect shirts(tab, "road") == "HEARSE" and tab.texts(css(".gold")) == ["EAT & HER"]
  expect messages(tab) == [dropped_from("HEATER")]
  play_moves(tab, "^vvvv^")
  tab.reload()
  expect tab.texts(css(".gold")) == ["EAT & HER", "HE & EARS"] and messages(tab) == []
  tab.click("Matches")
  expect tab.texts(css(".won strong, .won .result")) == ["HEATER", "Won in 3, on par"]
}

test "a winter match that loses its later moves keeps its winter and its result" {
  record = Record { moves: ramen_win()[..2], best: 2, evening: :winter }
  tab = open_muted(save: save_of("meant", record))
  expect messages(tab) == [dropped_from("MEANT")]
  expect tab.texts(css(".scoreboard p")) == ["Albion Terrace · par 2 · winter", "3 cars till dusk"]
  expect results(tab, "cup")[2] == "MEANT: Won in 2, on par"
}

// GROAN won in two cars, and its four moves, of which this page can only follow the first `kept`.
fn groan_win(kept: Int) -> Record {
  var moves = played("GROAN {solution(Fixture.groan)}").moves()
  if kept < moves.size { spoil(edit moves[kept]) }
  Record { moves, best: 2 }
}

fn expect_groan_to_reload_quietly(tab: BrowserTab, kept: Int) {
  tab.reload()
  expect messages(tab) == [] and tab.count(css(".passed")) == (kept + 1) / 2
  tab.click("Matches")
  expect tab.texts(css(".won strong, .won .result")) == ["GROAN", "Won in 2, on par"]
}

test "wherever the open match stops replaying, the page says so once as it loads, and it stays won" {
  set_time_limit(120s)
  kept = each(0..4)
  tab = open_muted(save: save_of("groan", groan_win(kept)))
  expect messages(tab) == [dropped_from("GROAN")]
  expect_groan_to_reload_quietly(tab, kept)
}

test "wherever another match stops replaying, the page says so once as it's chosen" {
  set_time_limit(120s)
  kept = each(0..4)
  tab = open_muted(save: save_of("groan", groan_win(kept), latest: "heart"))
  expect messages(tab) == []
  choose(tab, "GROAN")
  expect messages(tab) == [dropped_from("GROAN")]
  expect_groan_to_reload_quietly(tab, kept)
}

test "a won match that still replays gets no message, however it's opened" {
  set_time_limit(120s)
  visited = open_muted(save: save_of("groan", groan_win(4)), browser: "visited")

  chosen = open_muted(save: save_of("groan", groan_win(4), latest: "heart"), browser: "chosen")
  expect messages(chosen) == []
  choose(chosen, "GROAN")

  following = open_muted(save: json.encode(Season { latest: "groan" }), browser: "following")
  expect messages(following) == []
  save_elsewhere(following, "groan", groan_win(4))
  expect messages(following) == []
  following.reload()

  for tab in [visited, chosen, following] {
    expect messages(tab) == []
    expect_groan_to_reload_quietly(tab, 4)
  }
}

// From a list in which TODAY's par was 3.
fn today_in_winter() -> Record {
  Record { moves: played("TODAY TO+DAY TOADS").moves(), best: 3, evening: :winter }
}

// TODAY is back to six cars with its moves and its result, and the page says so once.
fn expect_winter_called_off(tab: BrowserTab) {
  expect messages(tab) == ["Winter is off in your TODAY match, since its par is now 4."]
  expect shirts(tab, "road") == "TOADS" and tab.texts(css(".clock")) == ["5 cars till dusk"]
  tab.reload()
  expect messages(tab) == [] and results(tab, "cup")[5] == "TODAY: Won in 3, 1 under par"
}

test "winter is called off as the page loads, if the open match's par has risen above 3" {
  set_time_limit(120s)
  expect_winter_called_off(open_muted(save: save_of("today", today_in_winter())))
}

test "winter is called off as a match is chosen, if its par has risen above 3" {
  set_time_limit(120s)
  tab = open_muted(save: save_of("today", today_in_winter(), latest: "heart"))
  choose(tab, "TODAY")
  expect_winter_called_off(tab)
}

test "a best result keeps its cars when the par falls" {
  tab = open_after("")
  tab.store(:local, "season", `{"latest":"heart","records":{"nearest":{"moves":[],"best":4}}}`)
  tab.click("Matches")
  expect tab.texts(css(".won .result")) == ["Won in 4, 1 over par"]
}

// A save from a list that gave 11 January another word than ORBIT.
fn with_the_day_as(script: Str) -> Season {
  game = played(script)
  var season = Season { latest: "day 2027-01-11", won_on_the_day: [january(11)] }
  season.records["day 2027-01-11"] = Record {
    moves: game.moves(),
    best: 4,
    word: game.teams[0].word(),
  }

  season
}

test "a day's word is saved with its first move" with Clock = january_clock("11T08:00") {
  tab = open_muted()
  choose_day(tab, 0)
  follow_nan(tab, moves: 1)
  tab.click("Take back")
  expect saved_season(tab).records.get("day 2027-01-11") == Record { word: "ORBIT" }
}

test "a day that has been played keeps its word, even in a tab that had another for it"
    with Clock = january_clock("11T08:00") {
  tab = open_muted()
  choose_day(tab, 0)
  way = each("heard", "reloaded", "played", "chosen")
  tab.store(
    :local,
    "season",
    json.encode(with_the_day_as("TENOR TEN+OR")),
    is_heard: way == "heard",
  )
  if way == "reloaded" { tab.reload() }
  if way == "played" { follow_nan(tab, moves: 1) }
  if way == "chosen" { choose_day(tab, 0) }
  expect tab.texts(css(".gold")) == ["TEN & OR"] and messages(tab) == []
  expect results(tab, "days")[0] == "TENOR: Won in 4, 2 over par"
}

test "a saved match that can no longer kick off keeps its result, and says why it won't open"
    with Clock = january_clock("11T08:00") {
  (word, reason) = each(
    ("WHITE", "Everyday words can't win WHITE before the last car."),
    ("THARE", "THARE isn't in the word list."),
  )

  var season = with_the_day_as(word)
  season.friendlies.push(word)
  season.records["friendly {word}"] = Record { moves: played("HEART HE+ART").moves(), best: 4 }
  section = each("days", "friendlies")
  if section == "friendlies" { season.latest = "friendly {word}" }
  tab = open_muted(save: json.encode(season))
  expect shirts(tab, "road") == "HEART" and messages(tab) == ["That match won't open. {reason}"]
  tab.reload()
  expect messages(tab) == []
    and results(tab, section)[0] == "{word}: Won in 4, but can't kick off now"

  tab.click("Matches")
  tab.click(css(".{section} strong", text: word))
  expect tab.texts(css(".{section} [role=alert]")) == [reason]
  tab.click("Close")
  expect shirts(tab, "road") == "HEART" and streaks(tab) == "Streak 1, longest 1"
  expect saved_season(tab).records == season.records
}

// What another tab saves while a page is open.

test "RAMEN outlasts whatever is tried on an old page, but not a page that loads without it" {
  tab = open_after("")
  choose(tab, "MEANT")
  record = Record { moves: ramen_win()[..2] }
  save_elsewhere(tab, "meant", record)
  expect messages(tab) == [needs_reloading("MEANT")]
  play_moves(tab, "MEANS")
  for button in ["Take back", "Start again", "Back to kick-off"] { tab.click(button) }
  expect messages(tab) == [needs_reloading("MEANT")]
  expect saved_season(tab).records.get("meant") == record

  tab.reload()
  expect messages(tab) == [dropped_from("MEANT")]
  expect saved_season(tab).records.get("meant")?.moves == ramen_win()[..1]
}

test "wherever another tab's win stops replaying, it's only cut back after a reload" {
  set_time_limit(120s)
  kept = each(0..4)
  tab = open_muted(save: json.encode(Season { latest: "groan" }))
  expect messages(tab) == []
  save_elsewhere(tab, "groan", groan_win(kept))
  expect messages(tab) == [needs_reloading("GROAN")]
  tab.reload()
  expect messages(tab) == [dropped_from("GROAN")]
  expect_groan_to_reload_quietly(tab, kept)
}

test "another tab's winter that's too short is only called off after a reload" {
  set_time_limit(120s)
  tab = open_muted(save: json.encode(Season { latest: "today" }))
  save_elsewhere(tab, "today", today_in_winter())
  expect messages(tab) == [needs_reloading("TODAY")]
  tab.reload()
  expect_winter_called_off(tab)
}

test "a tab that slept through such a winter asks for the reload at its next move" {
  set_time_limit(120s)
  tab = open_muted(save: json.encode(Season { latest: "today" }))
  save_elsewhere(tab, "today", today_in_winter(), is_heard: false)
  play_moves(tab, "^^vvv")
  expect messages(tab) == [needs_reloading("TODAY")]
  tab.reload()
  expect_winter_called_off(tab)
}

test "an old page plays HEART as usual, and speaks of MEANT and TEARING as they're opened" {
  tab = open_after("")
  (meant, tearing) = (Record { moves: ramen_win(), best: 2 }, Record { evening: :winter })
  save_elsewhere(tab, "meant", meant)
  save_elsewhere(tab, "tearing", tearing)
  play_moves(tab, quick_win)
  expect messages(tab) == [] and heading(tab) == "Goal! You won in 2 cars, on par"
  for word in ["MEANT", "TEARING"] { choose(tab, word) }
  expect messages(tab) == [needs_reloading("TEARING"), needs_reloading("MEANT")]
  records = saved_season(tab).records
  expect records.get("heart")?.best == 2
  expect records.get("meant") == meant and records.get("tearing") == tearing
}

// The start of a win, with one move that this page's list refuses or a winter that it has no time
// for.
fn from_another_list(edit dice: random.Rng) -> (Fixture, Record) {
  fixture = [Fixture.groan, :today][dice.below(2)]
  var moves = played("{fixture.kick_off()} {solution(fixture)}").moves()
  if fixture == :today and dice.below(3) > 0 {
    return (fixture, Record { moves: moves[..dice.below(moves.size)], evening: :winter })
  }

  refused = dice.below(4)
  spoil(edit moves[refused])
  (fixture, Record { moves: moves[..refused + 1 + dice.below(moves.size - refused)] })
}

fn try_a_change(tab: BrowserTab, way: Int) {
  match way {
    0 => if tab.is_enabled("Take back") { tab.click("Take back") }
    1 => {
      tab.click("Start again")
      if tab.is_visible("Back to kick-off") { tab.click("Back to kick-off") }
    }
    2 if tab.count(css(".winter-switch :enabled")) == 1 => {
      tab.click("Winter evening")
      expect not tab.is_visible(css(".winter-switch :checked"))
    }
    else => follow_nan(tab, moves: 1)
  }
}

test "whatever another list saves, and whatever an open page then does, the save keeps it" {
  set_time_limit(120s)
  var dice = random.new(u64(each(0..16)))
  (fixture, record) = from_another_list(edit dice)
  word = fixture.kick_off()
  tab = open_after("")
  if dice.below(2) == 0 { choose(tab, word) }
  save_elsewhere(tab, fixture.name, record, is_heard: dice.below(2) == 0)
  if not tab.has_text(css(".venue"), fixture.street) { choose(tab, word) }
  for _ in 0..4 {
    try_a_change(tab, dice.below(4))
    expect saved_season(tab).records.get(fixture.name) == record
  }

  choose(tab, "HEART")
  play_moves(tab, "^^vvv")
  choose(tab, word)
  expect messages(tab) == [needs_reloading(word)]
  records = saved_season(tab).records
  expect records.get(fixture.name) == record and records.get("heart")?.moves.size == 1
}

test "a match that was in the save as the page loaded is kept too, once another tab has saved it" {
  (key, word, loaded, changed) = each(
    ("meant", "MEANT", Record { moves: ramen_win()[..2] }, Record { moves: ramen_win()[..3] }),
    (
      "today",
      "TODAY",
      Record { evening: :winter },
      Record { evening: :winter, moves: played("TODAY TO+DAY").moves() },
    ),
  )

  tab = open_muted(save: save_of(key, loaded, latest: "heart"))
  way = each("changed", "changed back", "dropped here, and played again")
  if way == "dropped here, and played again" {
    choose(tab, word)
    tab.click("Dismiss")
  } else {
    save_elsewhere(tab, key, changed)
  }

  if way != "changed" { save_elsewhere(tab, key, loaded) }
  choose(tab, word)
  expect messages(tab) == [needs_reloading(word)]
  expect saved_season(tab).records.get(key) == if way == "changed" { changed } else { loaded }
}

test "a page that has asked to be reloaded only watches that match, even once it could follow" {
  tab = open_after("")
  choose(tab, "MEANT")
  for moves in [2, 1] {
    save_elsewhere(tab, "meant", Record { moves: ramen_win()[..moves] })
  }

  play_moves(tab, "TAMER")
  expect saved_season(tab).records.get("meant")?.moves == ramen_win()[..1]
  save_elsewhere(tab, "meant", Record { moves: played("MEANT ME+ANT TAMER").moves() })
  expect shirts(tab, "road") == "TAMER" and messages(tab) == [needs_reloading("MEANT")]
}

test "a day that another tab has played with a word that can't kick off here asks for a reload"
    with Clock = january_clock("11T08:00") {
  tab = open_after("")
  is_open = each(true, false)
  if is_open { choose_day(tab, 0) }
  record = Record { moves: [:part(sides_of(0b01100, 5))], word: "RAMEN" }
  save_elsewhere(tab, "day 2027-01-11", record)
  if not is_open { choose_day(tab, 0) }
  expect messages(tab) == [needs_reloading("RAMEN")]
  season = saved_season(tab)
  expect season.records.get("day 2027-01-11") == record and season.latest == "day 2027-01-11"
}

test "a friendly that another tab has played with a word that isn't listed here asks for a reload" {
  tab = open_after("")
  record = Record { moves: [:part(sides_of(0b01100, 5))] }
  save_elsewhere(tab, "friendly RAMEN", record)
  expect messages(tab) == []
  start_friendly(tab, "RAMEN")
  expect tab.texts(css("form [role=alert]")) == ["RAMEN isn't in the word list."]
  expect messages(tab) == [needs_reloading("RAMEN")]
  tab.click("Close")
  expect shirts(tab, "road") == "HEART"
  expect saved_season(tab).records.get("friendly RAMEN") == record
}
