import test_tabs { css }
import ./steps { open_after, six_partings }

with test_tabs

test "the scoreboard counts down the cars, and back up for a move that's taken back" {
  tab = open_after(six_partings)
  expect tab.texts(css(".scoreboard p")) == ["Jubilee Street · par 2", "0 cars till dusk"]
  tab.click("Take back")
  expect tab.texts(css(".clock")) == ["1 car till dusk"] and tab.count(css(".passed")) == 5
}
