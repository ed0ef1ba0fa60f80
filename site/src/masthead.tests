import test_tabs { css, open_tab }
import ./steps { jump, open_after, quick_win, shirts, six_partings }

with test_tabs

test "the scoreboard counts down the cars, and back up for a move that's taken back" {
  tab = open_after(six_partings)
  expect tab.texts(css(".scoreboard p")) == ["Jubilee Street · par 2", "0 cars till dusk"]
  tab.click("Take back")
  expect tab.texts(css(".clock")) == ["1 car till dusk"] and tab.count(css(".passed")) == 5
}

test "keys don't reach the match while the rules are open" {
  tab = open_after("")
  tab.click("How to play")
  expect tab.has_text(css("dialog"), "You have 6 cars before dusk.")
  tab.press("up")
  tab.click("Game on")
  expect tab.is_disabled("Take back")
  expect tab.is_visible("Get H and the ball to place 5 before dusk")
}

test "the sound stays off after a reload" {
  tab = open_tab("/")
  tab.click("Turn sound off")
  tab.reload()
  expect tab.is_visible("Turn sound on")
}

test "Start again asks no question at the kick-off, and calls the children back" {
  tab = open_after("")
  jump(tab, "^^v")
  expect (shirts(tab, "far"), shirts(tab, "near")) == ("HE", "A")
  tab.click("Start again")
  expect not tab.is_visible("Back to kick-off")
  expect shirts(tab, "road") == "HEART" and tab.is_disabled("Take back")
}

test "a slip on Start again doesn't lose a match that's under way" {
  tab = open_after("^^vvv OTHER")
  tab.click("Start again")
  tab.click("Cancel")
  expect tab.texts(css(".gold")) == ["HE & ART"]
  tab.click("Start again")
  tab.click("Back to kick-off")
  expect tab.count(css(".gold")) == 0
}

test "a slip on Start again doesn't whitewash the street after a goal or at dusk" {
  (moves, shops) = each((Text(quick_win), 3), ("{six_partings} THERE", 6))
  tab = open_after(moves)
  tab.click("Start again")
  expect tab.count(css(".gold")) == shops
  tab.click("Back to kick-off")
  expect tab.count(css(".gold")) == 0
}
