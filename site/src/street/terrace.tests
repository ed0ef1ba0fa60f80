import test_tabs { css }
import ../steps { open_after }

with test_tabs

test "each parting is painted on a shop, far pavement first, until it's taken back" {
  tab = open_after("^^vvv OTHER v^^^v")
  expect tab.texts(css(".gold")) == ["HE & ART", "THE & OR"]
  expect tab.texts(css(".trade"))[0] == "PICTURE FRAMERS"
  expect tab.count(css(".notice")) == 4
  tab.click("Take back")
  expect tab.texts(css(".gold")) == ["HE & ART"]
}
