// Several tabs that share a save. word_lists.tests has those whose word lists differ.
import random
import test_tabs { BrowserTab, css, open_tab }
import ./steps {
  choose, choose_day, follow_nan, heading, january_clock, messages, open_after, play_elsewhere,
  play_moves, results, shirts, six_partings, streaks, type_word, win_day,
}

with test_tabs

fn moves_shown(tab: BrowserTab) -> Int {
  2 * tab.count(css(".passed")) - Int(heading(tab).starts_with("Run back on"))
}

test "two tabs play one match between them, whatever each does in its turn" {
  set_time_limit(120s)
  var dice = random.new(u64(each(0..3))), played = 0
  moves = six_partings.words().list()
  tabs = [open_after(""), open_tab("/")]
  for _ in moves {
    tab = tabs[dice.below(2)]
    match dice.below(8) {
      0 => tab.reload()
      1 => for word in ["GROAN", "HEART"] { choose(tab, word) }
      2 => {
        tab.press(if played % 2 == 0 { "up" } else { "x" })
        tab.click("Take back")
      }
      3 if played > 0 => {
        tab.click("Take back")
        played -= 1
      }
      else => {
        play_moves(tab, moves[played])
        played += 1
      }
    }

    expect tabs.map(moves_shown) == [played, played]
  }
}

test "a tab that slept through another's moves catches up, and doesn't save over them" {
  asleep = open_after("^^vvv")
  play_elsewhere(asleep, is_asleep: true, tab => play_moves(tab, "^^vvv OTHER ^vvv^ THERE"))
  match each(0..4) {
    0 => play_moves(asleep, "CHART")
    1 => asleep.click("Take back")
    2 => for button in ["Start again", "Back to kick-off"] { asleep.click(button) }
    else => choose(asleep, "HEART")
  }

  expect shirts(asleep, "road") == "THERE"
  asleep.reload()
  expect moves_shown(asleep) == 4
}

test "a half-made move outlasts another tab's moves in a different match" {
  (first, second) = (open_after("^^vvv"), open_tab("/"))
  type_word(first, "OTH")
  choose(second, "GROAN")
  play_moves(second, "^v^vv")
  expect heading(first) == "Run back on as OTH__"
}

test "a tab keeps its match while another opens a second, and reloads into that one" {
  (first, second) = (open_after("^^vvv OTHER"), open_tab("/"))
  choose(second, "GROAN")
  expect shirts(first, "road") == "OTHER"
  first.reload()
  expect shirts(first, "road") == "GROAN"
  choose(first, "HEART")
  expect shirts(first, "road") == "OTHER"
}

test "another tab's move clears a half-made one, and sends Nan away" {
  (first, second) = (open_after("^^vvv"), open_tab("/"))
  first.click("Ask Nan")
  type_word(first, "OT")
  expect heading(first) == "Run back on as OT___" and first.count(css(".nan")) == 1
  play_moves(second, "HATER")
  expect shirts(first, "road") == "HATER" and heading(first) == "Split into ? & ?"
  expect first.count(css(".nan")) == 0 and messages(first) == []
}

test "two tabs that play at once both keep their wins" {
  set_time_limit(120s)
  (first, second) = (open_tab("/"), open_tab("/"))
  choose(second, "GROAN")
  play_moves(first, "^^vvv OTHER")
  play_moves(second, "^v^vv WAGON ^^^vv WRONG")
  play_moves(first, "^vvv^ EARTH")
  first.click("Next match")
  expect shirts(first, "road") == "MEANT"
  expect results(second, "cup")[..3]
    == ["HEART: Won in 2, on par", "GROAN: Won in 2, on par", "MEANT: Par 2"]
}

test "a tab that was left open doesn't wipe the moves that another has played" {
  idle = open_tab("/")
  busy = open_after("^^vvv OTHER")
  idle.press("up")
  idle.click("Take back")
  busy.reload()
  expect busy.texts(css(".gold")) == ["HE & ART"] and shirts(busy, "road") == "OTHER"
}

test "a tab that slept can't change the evening under another's move, or play in the wrong one" {
  asleep = open_after("")
  is_moved_elsewhere = each(true, false)
  play_elsewhere(asleep, is_asleep: true, tab => {
    if is_moved_elsewhere { play_moves(tab, "^^vvv") } else { tab.click("Winter evening") }
  })

  saved = asleep.stored(:local, "season")
  if is_moved_elsewhere { asleep.click("Winter evening") } else { play_moves(asleep, "^^vvv") }
  cars = if is_moved_elsewhere { 5 } else { 4 }
  expect asleep.texts(css(".clock")) == ["{cars} cars till dusk"]
  expect asleep.stored(:local, "season") == saved
}

test "another tab doesn't undo a day that counts, even one that slept through the goal"
    with Clock = january_clock("11T08:00") {
  tab = open_after("")
  choose_day(tab, each(0, 1))
  follow_nan(tab, moves: 1)
  play_elsewhere(tab, is_asleep: each(false, true), other => win_day(other, 0))
  if tab.is_enabled("Take back") { tab.click("Take back") }
  follow_nan(tab, moves: 1)
  for button in ["Start again", "Back to kick-off"] { tab.click(button) }
  tab.reload()
  expect streaks(tab) == "Streak 1, longest 1"
}
