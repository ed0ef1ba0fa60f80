// What a small phone shows without scrolling, whichever way up it's held.
import json
import test_tabs { BrowserTab, css }
import ./rules/fixtures { Fixture }
import ./rules/helpers { having_won }
import ./rules/season { Record }
import ./steps {
  choose, choose_day, dropped_from, follow_nan, heading, needs_reloading, open_muted, part,
  play_moves, quick_win, save_of, shirts, start_friendly, type_word,
}

with test_tabs

// The page's own messages, and those that Stet shows for it.
const any_message = ".toasts [data-kind], #notices > *"

type Phone { tab: BrowserTab, width: Int, height: Int }

// A touch screen has larger controls, so each size is tried with one and without.
table Screen     | width: Int | height: Int | has_touch: Bool {
  upright        | 360        | 640         | false
  upright_touch  | 360        | 640         | true
  sideways       | 800        | 360         | false
  sideways_touch | 800        | 360         | true
}

// Animations are off, so that everything is measured where it comes to rest.
fn open_phone(word: Str, screen: Screen, save: Str? = none) -> Phone {
  tab = open_muted(save: save, has_touch: screen.has_touch)
  tab.set_reduced_motion(true)
  choose(tab, word)
  tab.resize(screen.width, screen.height)
  Phone { tab, width: screen.width, height: screen.height }
}

fn open_eardrum(screen: Screen, save: Str? = none) -> Phone {
  open_phone("EARDRUM", screen, save: save)
}

fn Phone.count_in_view(self, target: Str) -> Int {
  @tab.bounding_boxes(target).count(box => {
    min(box.x, box.y) >= 0.0
      and box.x + box.width <= F64(@width)
      and box.y + box.height <= F64(@height)
  })
}

fn Phone.covers(self, front: Str, back: Str) -> Bool {
  behind = @tab.bounding_boxes(css(back))
  @tab.bounding_boxes(css(front)).any(box => behind.any(other => box.overlaps(other)))
}

fn Phone.scrolls(self) -> Bool {
  @tab.overflows_horizontally(css("html")) or @count_in_view(css("main")) == 0
}

test "a goal's buttons fit a touch screen, in a cup, a day's match or a friendly" {
  set_time_limit(120s)
  phone = open_phone("HEART", each(:upright_touch, :sideways_touch))
  tab = phone.tab
  play_moves(tab, quick_win)
  for next in ["day", "friendly", "none"] {
    expect heading(tab).starts_with("Goal!") and not phone.scrolls()
    for button in ["Copy report", "Take back", "Next match"] {
      expect phone.count_in_view(button) == 1
    }

    if next == "day" { choose_day(tab, 0) }
    if next == "friendly" { start_friendly(tab, "PLAYER") }
    follow_nan(tab)
  }
}

test "EAR & DRUM can run back on without scrolling" {
  screen = Screen.all[each(0..Screen.all.size)]
  phone = open_eardrum(screen)
  play_moves(phone.tab, "^^^vvvv")
  for button in ["Ask Nan", "Take back", "Play on"] { expect phone.count_in_view(button) == 1 }
  expect phone.count_in_view(css(".player")) == 7 and phone.count_in_view(css(".spot")) == 7
  expect phone.count_in_view(css(".crowd button")) == 26
  expect phone.count_in_view(css(".gold", text: "EAR & DRUM")) == 1
  expect phone.count_in_view(css(".goal text", text: "GOAL")) == 1
  expect not phone.covers(".player", ".goal text")
}

// Every vehicle has its cab, and its name or its load, in the front three quarters of its drawing.
fn Phone.expect_vehicle_in_view(self) {
  car = @tab.bounding_box(css(".car"))
  expect car.width >= 80.0 and car.x >= -car.width / 4.0
  expect not @covers(".car", ".player")
}

test "enough of the waiting vehicle shows to recognise it, and it hides no child" {
  set_time_limit(120s)
  screen = Screen.all[each(0..Screen.all.size)]
  phone = open_eardrum(screen)
  for word in ["EARDRUM", "PIRATE", "TODAY"] {
    choose(phone.tab, word)
    phone.expect_vehicle_in_view()
    for key in ["up", "down"] { phone.tab.press(key) }
    phone.expect_vehicle_in_view()
  }
}

test "the vehicle's bay doesn't push the goal off a screen of any width" {
  set_time_limit(120s)
  tab = open_eardrum(each(:upright, :upright_touch)).tab
  for width in 320..=1000 by 40 {
    tab.resize(width, 900)
    phone = Phone { tab, width, height: 900 }
    expect phone.count_in_view(css(".goal text")) == 1 and not phone.covers(".car", ".player")
  }
}

fn Phone.expect_playable(self) {
  // A page that had scrolled, or a street that ran under the panel, would pass the counts.
  expect @tab.bounding_box(css("main")).y == 0.0 and not @scrolls()
  expect not @tab.overflows_horizontally(css(".buttons, .buttons > *"))
  expect not @covers(".panel, aside", ".terrace, .road, .crowd")

  expect @count_in_view(css(".player")) == 7 + @tab.count(css(".newcomer"))
  expect @count_in_view(css(".spot")) == 7 and @count_in_view(css(".crowd button")) == 26
  expect @count_in_view(css(".task, .buttons > *")) == 4 and @count_in_view(css("nav button")) == 4
  expect @count_in_view(css(".goal-line, .goal text")) == 2
  expect not @covers(".player, .ball, .arrow svg, .panel", ".goal text")

  if @tab.count(css(".shout")) == 1 { @expect_vehicle_in_view() }

  if @tab.is_visible(css(any_message)) {
    expect not @covers("#notices, {any_message}", ".player, .spot, .goal, .crowd, .panel, .nan")
  }

  signs = @tab.count(css(".gold"))
  if signs == 0 { return }
  newest = @tab.bounding_boxes(css(".gold"))[signs - 1]
  terrace = @tab.bounding_box(css(".terrace"))
  expect newest.x >= terrace.x and newest.x + newest.width <= terrace.x + terrace.width
  expect newest.y >= terrace.y and newest.height >= 20.0
  in_front = @tab.bounding_boxes(css(".player, .shout, .nan, #notices, {any_message}"))
  expect not in_front.any(box => box.overlaps(newest))
}

test "every phase of a seven-a-side match fits a small phone" {
  set_time_limit(240s)
  screen = Screen.all[each(0..Screen.all.size)]
  phone = open_eardrum(screen)
  tab = phone.tab
  phone.expect_playable()
  there_and_back = "DREAMER ^v^vv^^ REREADS ^vv^v^v"
  for move in "^^^vvvv {there_and_back} {there_and_back} SMEARED ^vv^vv^ SHEARED".words() {
    play_moves(tab, move)
    phone.expect_playable()
  }

  expect heading(tab).starts_with("Dusk")
  tab.click("Take back")
  type_word(tab, "MEASURE")
  phone.expect_playable()
  tab.press("enter")
  expect heading(tab) == "Goal! You won in 6 cars, 2 over par"
  phone.expect_playable()
}

test "a foul, a word that won't split, Nan and a message all fit a small phone" {
  set_time_limit(120s)
  screen = Screen.all[each(0..Screen.all.size)]
  phone = open_eardrum(screen, save: "[oops")
  tab = phone.tab
  play_moves(tab, "^^^vvvv MEASURE")
  expect phone.count_in_view(css(".toasts [data-kind]")) == 1 and tab.is_disabled("Play on")
  phone.expect_playable()

  tab.press("escape")
  play_moves(tab, "ERRATUM")
  expect heading(tab) == "ERRATUM won't split"
  for button in ["Ask Nan", "Dismiss"] {
    tab.click(button)
    expect phone.count_in_view(css(".nan")) == 1
    phone.expect_playable()
  }
}

const not_saved = "Your changes couldn't be saved on this device."

test "the message that a move couldn't be saved covers nothing that's played with" {
  set_time_limit(120s)
  phone = open_phone("HEART", Screen.all[each(0..Screen.all.size)])
  tab = phone.tab
  tab.set_storage_full(true)
  play_moves(tab, "^^vvv")
  expect phone.count_in_view(css("span", text: not_saved)) == 1
  expect not phone.covers(any_message, ".player, .goal, .crowd, .buttons, .gold")
  tab.click("Dismiss")
  expect not tab.is_visible(not_saved)
}

test "however many messages pile up, the match is playable and each can be read in its turn" {
  set_time_limit(240s)
  var season = having_won(Fixture.all)
  season.records["eardrum"] = Record { moves: [:part([])], evening: :winter }
  phone = open_eardrum(Screen.all[each(0..Screen.all.size)], save: json.encode(season))
  tab = phone.tab
  season.records["eardrum"] = Record {}
  season.records["tearing"] = Record { evening: :winter }
  tab.store(:local, "season", json.encode(season))
  for link in ["TEARING", "MAMMOTH", "EARDRUM"] { tab.visit("/#{link}") }
  var unread: List<Text> = [
    "Winter is off in your EARDRUM match, since its par is now 4.",
    dropped_from("EARDRUM"),
    needs_reloading("TEARING"),
    "That match won't open. Everyday words can't win MAMMOTH before the last car.",
    not_saved,
  ]

  tab.set_storage_full(true)
  there_and_back = "DREAMER ^v^vv^^ REREADS ^vv^v^v"
  play_moves(tab, "^^^vvvv")
  phone.expect_playable()
  tab.click("Ask Nan")
  phone.expect_playable()
  play_moves(tab, "{there_and_back} {there_and_back} SMEARED ^vv^vv^")
  if each(false, true) { play_moves(tab, "MEASURE") }
  while not unread.is_empty() {
    phone.expect_playable()
    shown = if tab.is_visible(not_saved) { "#notices" } else { ".toasts :nth-child(1 of .toast)" }
    expect phone.count_in_view(css(shown)) == 1
    expect not tab.is_visible(not_saved) or not phone.covers("#notices", ".toasts [data-kind]")
    message = unread.find_where(it => tab.has_text(css(shown), it)) else panic("it's unexpected")
    _ = unread.remove(message)
    tab.click(css("{shown} button"))
  }

  expect not tab.is_visible(css(any_message))
}

test "the goal that lifts all three cups fits a small phone" {
  set_time_limit(120s)
  screen = Screen.all[each(0..Screen.all.size)]
  phone = open_eardrum(screen, save: json.encode(having_won(Fixture.all)))
  play_moves(phone.tab, "^^^vvvv DREAMER ^v^vv^^ REREADS ^vv^v^v SMEARED ^vv^vv^ MEASURE")
  expect phone.count_in_view(css(".treble")) == 1
  phone.expect_playable()
}

test "a tap turns winter on with no scrolling, and Nan then wins LEARNED and the third cup" {
  set_time_limit(120s)
  screen = Screen.all[each(0..Screen.all.size)]
  phone = open_phone("LEARNED", screen, save: json.encode(having_won(Fixture.all)))
  tab = phone.tab
  expect phone.count_in_view(css(".winter-switch")) == 1
  expect not phone.covers(".winter-switch", ".scoreboard, nav, .shout, .arrow")
  tab.tap("Winter evening")
  phone.expect_playable()
  follow_nan(tab)
  expect heading(tab) == "Goal! You won in 3 cars, on par, on a winter evening"
  expect phone.count_in_view(css(".treble")) == 1
  phone.expect_playable()
}

// This has the longest date, and GREASED is played in the street with the longest name.
test "a day's longest results fit a small phone, in winter or not" {
  set_time_limit(240s)
  screen = Screen.all[each(0..Screen.all.size)]
  (word, moves) = each(
    ("GREASED", "^^^vv^^ AGENDER ^vvvvvv ANGERED ^v^vv^v AVENGED ^vvv^^v EVADING"),
    (
      "EARDRUM",
      "^^^vvvv DREAMER ^v^vv^^ REREADS ^vv^v^v DREAMER ^v^vv^^ REREADS ^vv^v^v SMEARED ^vv^vv^ MEASURE",
    ),
  )

  phone = open_eardrum(screen)
  tab = phone.tab
  tab.store(:local, "season", save_of("day 2027-09-29", Record { word }))
  tab.reload()
  if word == "GREASED" { tab.tap("Winter evening") }
  for move in moves.words() {
    if word == "GREASED" { phone.expect_playable() }
    play_moves(tab, move)
  }

  phone.expect_playable()
  expect phone.count_in_view(css(".day", text: "Wednesday 29 September · streak 0")) == 1
  expect phone.count_in_view(css(".scoreboard p")) == 2
  expect not phone.covers(".scoreboard p", "h1, nav")
}

test "Matches opens on today's match and the streak, and a friendly is typed in it alone" {
  set_time_limit(120s)
  phone = open_eardrum(each(:upright, :upright_touch))
  tab = phone.tab
  play_moves(tab, "^^^vvvv")
  tab.click("Matches")
  expect phone.count_in_view(css(".days .tie:first-child, .streak")) == 2
  tab.click("A word for a friendly")
  type_word(tab, "DREAMERR")
  tab.press("backspace")
  expect tab.value("A word for a friendly") == "dreamer" and shirts(tab, "road") == ""

  tab.type("A word for a friendly", "MAMMOTH")
  tab.click("Kick off")
  expect phone.count_in_view(css(".entry > *, form [role=alert], .offers button")) == 6
  expect not tab.overflows_horizontally(css("html, dialog"))
  tab.type("A word for a friendly", "player")
  tab.click("Kick off")
  expect shirts(tab, "road") == "PLAYER"
}
