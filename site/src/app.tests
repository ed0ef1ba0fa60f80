import test_tabs { css, open_tab }

with test_tabs

test "the first match opens with its word in the road, and six empty shops" {
  tab = open_tab("/")
  expect tab.texts(css(".player")) == ["H", "E", "A", "R", "T"]
  expect tab.texts(css(".carrier")) == ["H"]
  expect tab.count(css(".to-let")) == 6
}
