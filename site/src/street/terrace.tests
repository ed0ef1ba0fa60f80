import test_tabs { css }
import ../steps { open_after, play_moves, six_partings }

with test_tabs

test "each parting is painted on a shop, far pavement first, until it's taken back" {
  tab = open_after("^^vvv OTHER v^^^v")
  expect tab.texts(css(".gold")) == ["HE & ART", "THE & OR"]
  expect tab.texts(css(".trade"))[0] == "PICTURE FRAMERS"
  expect tab.count(css(".notice")) == 4
  tab.click("Take back")
  expect tab.texts(css(".gold")) == ["HE & ART"]
}

test "all six partings get their own shops, which stay painted when the match ends" {
  signs: List<Text> = ["HE & ART", "OR & THE", "THE & RE", "THE & OR", "RE & THE", "ART & HE"]
  tab = open_after("^^vvv OTHER ^vvv^ THERE ^^^vv OTHER v^^^v THERE vvv^^ HEART vv^^^")
  expect tab.texts(css(".gold")) == signs and tab.count(css(".notice")) == 0
  expect Set.of(tab.texts(css(".trade"))).size == 6
  play_moves(tab, "OTHER")
  expect tab.is_visible("Dusk, and everyone's called in for tea")
  expect tab.texts(css(".gold")) == signs
}

test "a goal after the last car gets its inn after all six shops, until it's taken back" {
  shops: List<Text> = ["HE & ART", "OR & THE", "THE & RE", "OR & THE", "THE & RE", "OR & THE"]
  tab = open_after("{six_partings} EARTH")
  expect tab.texts(css(".gold")) == shops + ["THE EARTH"]
  expect tab.texts(css(".trade"))[6] == "FREE HOUSE"
  tab.click("Take back")
  expect tab.texts(css(".gold")) == shops and tab.count(css(".shop")) == 6
}
