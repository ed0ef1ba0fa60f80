// What the page tests do, and what they read back.
import clock { FakeClock }
import json
import test_tabs { BrowserTab, css, open_blank_tab, wait }
import time
import ./rules/season { Record, Season }

// "^" sends the next child to the far pavement, and "v" to the near one.
pub fn jump(tab: BrowserTab, arrows: Str) {
  for arrow in arrows.bytes {
    tab.press(if arrow == '^' { "up" } else { "down" })
  }
}

pub fn part(tab: BrowserTab, arrows: Str) {
  jump(tab, arrows)
  tab.press("enter")
}

// The letters in one lane, from left to right.
pub fn shirts(tab: BrowserTab, lane: Str) -> Text {
  players = ".player[data-lane={lane}]"
  if lane != "road" { return tab.texts(css(players)).join("") }
  List.filled_by(7, i => tab.texts(css("{players}[aria-label$='place {i + 1}']")).join("")).join("")
}

pub fn advice(tab: BrowserTab) -> Text { tab.texts(css(".task p")).join("") }

pub fn heading(tab: BrowserTab) -> Text { tab.texts(css(".task h2")).join("") }

pub fn type_word(tab: BrowserTab, word: Str) {
  for letter in word.lower_ascii().chars { tab.press("{letter}") }
}

// Plays moves such as "^^vvv OTHER" by the keyboard.
pub fn play_moves(tab: BrowserTab, moves: Str) {
  for move in moves.words() {
    if move.has('^') { jump(tab, move) } else { type_word(tab, move) }
    tab.press("enter")
    wait(5s)
  }
}

// Sound needs the slower, real browser. With no `save`, the browser keeps any that it has.
pub fn open_muted(
  address: Str = "/",
  save: Str? = none,
  browser: Str = "tab",
  has_touch: Bool = false,
) -> BrowserTab {
  tab = open_blank_tab(browser: browser)
  if has_touch { tab.add_touch_screen() }
  tab.store(:local, "muted", "true")
  if save is not none { tab.store(:local, "season", save) }
  tab.visit(address)
  tab
}

// The first match, after these moves.
pub fn open_after(moves: Str) -> BrowserTab {
  tab = open_muted()
  play_moves(tab, moves)
  tab
}

// A save that has one match, which was the last to be open unless `latest` names another.
pub fn save_of(key: Str, record: Record, latest: Str? = none) -> Text {
  var season = Season { latest: latest else key }
  season.records[key] = record
  json.encode(season)
}

pub fn saved_season(tab: BrowserTab) -> Season {
  json.decode<Season>(tab.stored(:local, "season") else return Season {})
}

// Replaces the tab's save with one that's made by playing a new season. A tab that's asleep doesn't
// hear of it.
pub fn play_elsewhere(tab: BrowserTab, is_asleep: Bool, play: fn(BrowserTab)) {
  elsewhere = open_muted(browser: "elsewhere")
  play(elsewhere)
  tab.store(:local, "season", elsewhere.stored(:local, "season"), is_heard: not is_asleep)
}

pub fn choose(tab: BrowserTab, word: Str) {
  tab.click("Matches")
  tab.click(css(".tie strong", text: word))
}

pub fn start_friendly(tab: BrowserTab, typed: Str) {
  tab.click("Matches")
  tab.type("A word for a friendly", typed)
  tab.press("enter")
}

// Each word and result in one part of Matches, which is "days", "cup" or "friendlies".
pub fn results(tab: BrowserTab, section: Str) -> List<Text> {
  tab.click("Matches")
  texts = tab.texts(css(".{section} strong, .{section} .result"))
  tab.click("Close")
  List.filled_by(texts.size / 2, i => "{texts[2 * i]}: {texts[2 * i + 1]}")
}

// A clock that starts in January 2027, at a time in UTC such as "11T08:00".
pub fn january_clock(start: Str) -> FakeClock {
  FakeClock { ms: (time.parse("2027-01-{start}:00Z") else panic("{start} isn't a time")).ms() }
}

// Today is 0 days ago.
pub fn choose_day(tab: BrowserTab, days_ago: Int) {
  tab.click("Matches")
  tab.click(css(".days .tie:nth-of-type({days_ago + 1})"))
}

pub fn follow_nan(tab: BrowserTab, moves: Int = 12) {
  for _ in 0..moves {
    if heading(tab).starts_with("Goal!") { return }
    for button in ["Ask Nan", "Show me"] { tab.click(button) }
    tab.press("enter")
  }
}

pub fn win_day(tab: BrowserTab, days_ago: Int) {
  choose_day(tab, days_ago)
  follow_nan(tab)
}

pub fn messages(tab: BrowserTab) -> List<Text> {
  tab.texts(css(".toasts [data-kind]")).map(toast => toast.replace(" ×", ""))
}

pub fn needs_reloading(word: Str) -> Text {
  "Your {word} match was played with another word list, so this page needs reloading."
}

pub fn dropped_from(word: Str) -> Text {
  "Your {word} match used a word that's no longer in the list, so its later moves were dropped."
}

pub fn streaks(tab: BrowserTab) -> Text {
  tab.click("Matches")
  text = tab.texts(css(".streak")).join("")
  tab.click("Close")
  text
}

// The link has to have an origin, but that's left out, since each browser has its own.
pub fn copied_report(tab: BrowserTab) -> Text {
  tab.click("Copy report")
  copied = tab.copied() else panic("nothing was copied")
  (report, some(link)) = copied.cut_last('\n') else panic("{copied} has no link")
  parts = link.split('/').list()
  expect parts is ["http:" | "https:", "", _, _, ..]
  "{report}\n/{parts[3..].join("/")}"
}

pub const player_win = "^vvv^^ REPEAL ^^v^v^ LEAPED ^^vvv^ ASLEEP"
pub const quick_win = "^^vvv OTHER ^vvv^ EARTH"
pub const six_partings = "^^vvv OTHER ^vvv^ THERE ^^^vv OTHER ^vvv^ THERE ^^^vv OTHER ^vvv^"
