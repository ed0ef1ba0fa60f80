// Several tabs that have the same match open.
import random
import test_tabs { BrowserTab, css, open_tab }
import ./steps {
  choose, heading, messages, open_after, play_elsewhere, play_moves, shirts, six_partings,
  type_word,
}

with test_tabs

fn moves_shown(tab: BrowserTab) -> Int {
  2 * tab.count(css(".passed")) - Int(heading(tab).starts_with("Run back on"))
}

test "two tabs play one match between them, whatever each does in its turn" {
  set_time_limit(120s)
  var dice = random.new(u64(each(0..3))), played = 0
  moves = six_partings.words().list()
  tabs = [open_after(""), open_tab("/")]
  for _ in moves {
    tab = tabs[dice.below(2)]
    match dice.below(8) {
      0 => tab.reload()
      1 => for word in ["GROAN", "HEART"] { choose(tab, word) }
      2 => {
        tab.press(if played % 2 == 0 { "up" } else { "x" })
        tab.click("Take back")
      }
      3 if played > 0 => {
        tab.click("Take back")
        played -= 1
      }
      else => {
        play_moves(tab, moves[played])
        played += 1
      }
    }

    expect tabs.map(moves_shown) == [played, played]
  }
}

test "a tab that slept through another's moves catches up, and doesn't save over them" {
  asleep = open_after("^^vvv")
  play_elsewhere(asleep, is_asleep: true, tab => play_moves(tab, "^^vvv OTHER ^vvv^ THERE"))
  match each(0..4) {
    0 => play_moves(asleep, "CHART")
    1 => asleep.click("Take back")
    2 => for button in ["Start again", "Back to kick-off"] { asleep.click(button) }
    else => choose(asleep, "HEART")
  }

  expect shirts(asleep, "road") == "THERE"
  asleep.reload()
  expect moves_shown(asleep) == 4
}

test "a half-made move outlasts another tab's moves in a different match" {
  (first, second) = (open_after("^^vvv"), open_tab("/"))
  type_word(first, "OTH")
  choose(second, "GROAN")
  play_moves(second, "^v^vv")
  expect heading(first) == "Run back on as OTH__"
}

test "a tab keeps its match while another opens a second, and reloads into that one" {
  (first, second) = (open_after("^^vvv OTHER"), open_tab("/"))
  choose(second, "GROAN")
  expect shirts(first, "road") == "OTHER"
  first.reload()
  expect shirts(first, "road") == "GROAN"
  choose(first, "HEART")
  expect shirts(first, "road") == "OTHER"
}

test "another tab's move clears a half-made one, and sends Nan away" {
  (first, second) = (open_after("^^vvv"), open_tab("/"))
  first.click("Ask Nan")
  type_word(first, "OT")
  expect heading(first) == "Run back on as OT___" and first.count(css(".nan")) == 1
  play_moves(second, "HATER")
  expect shirts(first, "road") == "HATER" and heading(first) == "Split into ? & ?"
  expect first.count(css(".nan")) == 0 and messages(first) == []
}
