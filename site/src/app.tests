import test_tabs { css, open_tab }
import ./steps { advice, heading, jump, open_after, open_muted, part, shirts, type_word }

with test_tabs

test "the first match opens with its word in the road, and six empty shops" {
  tab = open_tab("/")
  expect tab.texts(css(".player")) == ["H", "E", "A", "R", "T"]
  expect tab.texts(css(".carrier")) == ["H"]
  expect tab.count(css(".notice")) == 6
}

test "the README's match runs as it's shown" {
  tab = open_muted()
  jump(tab, "^^vvv")
  expect (shirts(tab, "far"), shirts(tab, "near")) == ("HE", "ART")
  tab.press("enter")
  expect tab.texts(css(".gold")) == ["HE & ART"]
  type_word(tab, "OTHER")
  expect advice(tab) == "The ball gains 2 places." and tab.texts(css(".newcomer")) == ["O"]
  tab.press("enter")
  expect tab.is_visible("Car!")
  jump(tab, "^vvv^")
  expect (shirts(tab, "far"), shirts(tab, "near")) == ("OR", "THE")
  tab.press("enter")
  type_word(tab, "EARTH")
  expect advice(tab) == "That puts the ball at the end of the word. Shoot!"
  tab.press("enter")
  expect heading(tab) == "Goal! You won in 2 cars, on par"
}

test "children are sent to the pavements by their arrows, or by a click on them" {
  tab = open_tab("/")
  tab.click("T in place 5 to the near pavement")
  tab.click("H in place 1 to the far pavement")
  for letter in ["E", "A", "A"] { tab.click(css(".player", text: letter)) }
  expect (shirts(tab, "far"), shirts(tab, "road"), shirts(tab, "near")) == ("HE", "R", "AT")
  expect tab.texts(css(".is-word")) == ["HE", "AT"]
  expect advice(tab) == "1 child is still in the road." and tab.is_disabled("Wave it through")
  tab.click("R in place 4 to the near pavement")
  expect not tab.is_disabled("Wave it through")
}

test "a car isn't let through by a bad parting" {
  (arrows, reason) = each(
    ("^^^^^", "Each pavement needs a word of its own."),
    ("^^^^v", "T isn't in the word list."),
    ("vvv^v", "R isn't in the word list."),
    ("^^^vv", "Neither HEA nor RT is in the word list."),
  )

  tab = open_tab("/")
  part(tab, arrows)
  expect advice(tab) == reason and tab.is_disabled("Wave it through")
}

test "Backspace calls back one child, and Escape calls back all of them" {
  tab = open_tab("/")
  jump(tab, "^^vvv")
  tab.press("backspace")
  expect shirts(tab, "road") == "T"
  tab.press("escape")
  expect shirts(tab, "road") == "HEART" and tab.is_disabled("Take back")
}

test "the browser's shortcuts aren't typed, and Enter doesn't play half a word" {
  tab = open_after("^^vvv")
  for key in ["o", "ctrl+c", "alt+t", "meta+h", "enter"] { tab.press(key) }
  expect heading(tab) == "Run back on as O____"
}

test "Enter does nothing to a typed move that can't be played, whatever had the focus" {
  set_time_limit(120s)
  move = each("^v", "^^^^v", "OT", "THARE")
  for stop in 1..=if move.has('^') { 10 } else { 16 } {
    tab = open_muted(browser: "stop {stop}")
    if not move.has('^') { part(tab, "^^vvv") }
    tab.focus("How to play")
    for _ in 1..stop { tab.press("tab") }
    if move.has('^') { jump(tab, move) } else { type_word(tab, move) }
    typed = tab.screen()
    tab.press("enter")
    expect tab.screen() == typed
    tab.close()
  }
}

test "the longest word fits a phone, a tablet and a laptop" {
  (width, height) = each((360, 740), (768, 1024), (1366, 650))
  tab = open_tab("/")
  tab.resize(width, height)
  tab.click("Matches")
  tab.click(css(".tie strong", text: "EARDRUM"))
  boxes = tab.bounding_boxes(css(".player"))
  for place in 1..7 {
    expect boxes[place].x >= boxes[place - 1].x + boxes[place - 1].width
  }

  expect boxes[0].x >= 0.0 and boxes[6].x + boxes[6].width <= F64(width)
  expect not tab.overflows_horizontally(css("html"))
}

test "clicking about at random never breaks the page" {
  set_time_limit(120s)
  open_after(each("", "^^vvv", "^^vvv OTHER ^vvv^")).run_random_steps(40)
}
