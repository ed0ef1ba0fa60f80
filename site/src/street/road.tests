import test_tabs { BrowserTab, css, wait }
import ../steps { open_after, part, play_moves, six_partings }

with test_tabs

fn traffic(tab: BrowserTab) -> Text {
  "{tab.name_of(css(".car svg"))} is {tab.attribute(css(".car"), "data-progress") else "nowhere"}"
}

test "a car waits for a parting, goes through, and is followed by another" {
  tab = open_after("")
  expect traffic(tab) == "the baker's van is waiting" and tab.is_visible("Car!")
  part(tab, "^^vvv")
  expect traffic(tab) == "the baker's van is passing" and not tab.is_visible("Car!")
  wait(4s)
  expect traffic(tab) == "the baker's van is gone"
  play_moves(tab, "OTHER")
  expect traffic(tab) == "the milk float is waiting"
}

test "a car hurries off when a child runs on" {
  tab = open_after("")
  part(tab, "^^vvv")
  tab.press("o")
  expect traffic(tab) == "the baker's van is gone"
}

test "the sixth car is called as the last" {
  tab = open_after(six_partings)
  tab.click("Take back")
  expect traffic(tab) == "the last bus is waiting" and tab.is_visible("Last car!")
}
