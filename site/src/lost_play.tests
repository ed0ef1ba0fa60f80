// Saves that can't be opened just as they were left.
import json
import test_tabs { css, wait }
import ./rules/fixtures { Fixture, solution }
import ./rules/game { Game }
import ./rules/helpers { january, played, run_on_as, sides_of, spoil }
import ./rules/season { Record, Season }
import ./steps {
  choose, choose_day, dropped_from, follow_nan, january_clock, messages, needs_reloading,
  open_muted, part, play_moves, results, save_of, saved_season, shirts, streaks,
}

with test_tabs

const unreadable = "Your saved season couldn't be read, so a new one has begun."

test "a match that used a word that has gone says that its later moves were dropped" {
  (eat_and_her, he_and_arse) = (sides_of(0b110001, 6), sides_of(0b111100, 6))
  var game = Game("HEATER")
  expect game.part(eat_and_her) and run_on_as(edit game, "HEARSE")
  moves = game.moves() + [:part(he_and_arse)]
  tab = open_muted(save: save_of("heater", Record { moves, best: 3 }))
  expect shirts(tab, "road") == "HEARSE" and tab.texts(css(".gold")) == ["EAT & HER"]
  expect messages(tab) == [dropped_from("HEATER")]
  play_moves(tab, "^vvvv^")
  tab.reload()
  expect tab.texts(css(".gold")) == ["EAT & HER", "HE & EARS"] and messages(tab) == []
  tab.click("Matches")
  expect tab.texts(css(".won strong, .won .result")) == ["HEATER", "Won in 3, on par"]
}

test "a save that can't be read gives a new season, and says so" {
  tab = open_muted(save: "[oops")
  expect shirts(tab, "road") == "HEART" and messages(tab) == [unreadable]
  play_moves(tab, "^^vvv")
  tab.reload()
  expect tab.texts(css(".gold")) == ["HE & ART"] and messages(tab) == []
}

test "a first visit gets no message" { expect messages(open_muted()) == [] }

test "wherever a won match stops replaying, and however it's opened, it says so once and stays won" {
  set_time_limit(120s)
  var moves = played("GROAN {solution(Fixture.groan)}").moves()
  kept = each(0..=moves.size)
  told: List<Text> = if kept < moves.size { [dropped_from("GROAN")] } else { [] }
  if edit moves.get(kept) is some(move) { spoil(edit move) }

  way = each("on a visit", "from the list", "by another tab")
  var season = Season { latest: if way == "from the list" { "heart" } else { "groan" } }
  unplayed = json.encode(season)
  season.records["groan"] = Record { moves, best: 2 }
  tab = open_muted(save: if way == "by another tab" { unplayed } else { json.encode(season) })
  if way != "on a visit" { expect messages(tab) == [] }
  if way == "from the list" { choose(tab, "GROAN") }
  if way == "by another tab" {
    tab.store(:local, "season", json.encode(season))
    expect messages(tab) == if told.is_empty() { told } else { [needs_reloading("GROAN")] }
    tab.reload()
  }

  expect messages(tab) == told

  tab.reload()
  expect messages(tab) == [] and tab.count(css(".passed")) == (kept + 1) / 2
  tab.click("Matches")
  expect tab.texts(css(".won strong, .won .result")) == ["GROAN", "Won in 2, on par"]
}

test "whatever is wrong with an unreadable save, it says so once and keeps a copy" {
  text = each("[oops", "7", `{"latest":"heart","records":{"heart":{"mo`, `{"records":[]}`)
  tab = open_muted(save: text)
  choose(tab, "GROAN")
  expect messages(tab) == [unreadable] and tab.stored(:local, "season.unread") == text
}

test "a message isn't repeated, even if nothing is played before the next visit" {
  tab = open_muted(save: "[oops")
  tab.reload()
  expect messages(tab) == []
}

test "a save that's spoiled before the first move is reported once, even with no room to mend it" {
  tab = open_muted()
  tab.store(:local, "season", "[oops", is_heard: each(true, false))
  tab.set_storage_full(each(false, true))
  if each(false, true) { choose(tab, "HEART") }
  play_moves(tab, "^^vvv OTHER")
  expect messages(tab) == [unreadable] and shirts(tab, "road") == "OTHER"
}

test "a page that still has the season when its save is spoiled loses nothing, and says nothing" {
  tab = open_muted()
  play_moves(tab, "^^vvv")
  tab.store(:local, "season", "[oops")
  play_moves(tab, "OTHER")
  expect messages(tab) == []
  tab.reload()
  expect messages(tab) == [] and shirts(tab, "road") == "OTHER"
}

test "a message stays until it's dismissed, and the keys still play afterwards" {
  tab = open_muted(save: "[oops")
  wait(1m)
  tab.click("Dismiss")
  play_moves(tab, "^^vvv")
  expect messages(tab) == [] and tab.texts(css(".gold")) == ["HE & ART"]
}

test "a save from before there were days and friendlies keeps everything" {
  moves = json.encode(played("GROAN GO+RAN WAGON").moves())
  tab = open_muted(save: `{"latest":"groan","records":{"groan":{"best":3,"moves":` + moves + "}}}")
  expect shirts(tab, "road") == "WAGON" and messages(tab) == []
  expect results(tab, "cup")[1] == "GROAN: Won in 3, 1 over par"
}

// A save from a list that gave 11 January another word than ORBIT.
fn with_the_day_as(script: Str) -> Season {
  game = played(script)
  var season = Season { latest: "day 2027-01-11", won_on_the_day: [january(11)] }
  season.records["day 2027-01-11"] = Record {
    moves: game.moves(),
    best: 4,
    word: game.teams[0].word(),
  }

  season
}

test "a day's word is saved with its first move" with Clock = january_clock("11T08:00") {
  tab = open_muted()
  choose_day(tab, 0)
  follow_nan(tab, moves: 1)
  tab.click("Take back")
  expect saved_season(tab).records.get("day 2027-01-11") == Record { word: "ORBIT" }
}

test "a day that has been played keeps its word, even in a tab that had another for it"
    with Clock = january_clock("11T08:00") {
  tab = open_muted()
  choose_day(tab, 0)
  way = each("heard", "reloaded", "played", "chosen")
  tab.store(
    :local,
    "season",
    json.encode(with_the_day_as("TENOR TEN+OR")),
    is_heard: way == "heard",
  )
  if way == "reloaded" { tab.reload() }
  if way == "played" { follow_nan(tab, moves: 1) }
  if way == "chosen" { choose_day(tab, 0) }
  expect tab.texts(css(".gold")) == ["TEN & OR"] and messages(tab) == []
  expect results(tab, "days")[0] == "TENOR: Won in 4, 2 over par"
}

test "a saved match that can no longer kick off keeps its result, and says why it won't open"
    with Clock = january_clock("11T08:00") {
  (word, reason) = each(
    ("WHITE", "Everyday words can't win WHITE before the last car."),
    ("THARE", "THARE isn't in the word list."),
  )

  var season = with_the_day_as(word)
  season.friendlies.push(word)
  season.records["friendly {word}"] = Record { moves: played("HEART HE+ART").moves(), best: 4 }
  section = each("days", "friendlies")
  if section == "friendlies" { season.latest = "friendly {word}" }
  tab = open_muted(save: json.encode(season))
  expect shirts(tab, "road") == "HEART" and messages(tab) == ["That match won't open. {reason}"]
  tab.reload()
  expect messages(tab) == []
    and results(tab, section)[0] == "{word}: Won in 4, but can't kick off now"

  tab.click("Matches")
  tab.click(css(".{section} strong", text: word))
  expect tab.texts(css(".{section} [role=alert]")) == [reason]
  tab.click("Close")
  expect shirts(tab, "road") == "HEART" and streaks(tab) == "Streak 1, longest 1"
  expect saved_season(tab).records == season.records
}

test "a winter match whose par has risen above 3 goes back to six cars, and says so once" {
  set_time_limit(120s)
  way = each("on a visit", "from the list", "by another tab", "while asleep")
  var season = Season { latest: if way == "from the list" { "heart" } else { "today" } }
  unplayed = json.encode(season)
  moves = played("TODAY TO+DAY TOADS").moves()
  season.records["today"] = Record { moves, best: 3, evening: :winter }
  is_saved_later = way is "by another tab" | "while asleep"
  tab = open_muted(save: if is_saved_later { unplayed } else { json.encode(season) })
  if way == "from the list" { choose(tab, "TODAY") }
  if is_saved_later {
    tab.store(:local, "season", json.encode(season), is_heard: way == "by another tab")
  }

  if way == "while asleep" { play_moves(tab, "^^vvv") }
  if is_saved_later {
    expect messages(tab) == [needs_reloading("TODAY")]
    tab.reload()
  }

  expect messages(tab) == ["Winter is off in your TODAY match, since its par is now 4."]
  expect shirts(tab, "road") == "TOADS" and tab.texts(css(".clock")) == ["5 cars till dusk"]
  tab.reload()
  expect messages(tab) == [] and results(tab, "cup")[5] == "TODAY: Won in 3, 1 under par"
}
