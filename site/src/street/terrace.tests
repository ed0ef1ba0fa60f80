import test_tabs { css, wait }
import ../steps { open_after, play_moves, six_partings }

with test_tabs

test "each parting is painted on a shop, far pavement first, until it's taken back" {
  tab = open_after("^^vvv OTHER v^^^v")
  expect tab.texts(css(".gold")) == ["HE & ART", "THE & OR"]
  expect tab.texts(css(".trade"))[0] == "PICTURE FRAMERS"
  expect tab.count(css(".notice")) == 4
  tab.click("Take back")
  expect tab.texts(css(".gold")) == ["HE & ART"]
}

test "all six partings get their own shops, which stay painted when the match ends" {
  signs: List<Text> = ["HE & ART", "OR & THE", "THE & RE", "THE & OR", "RE & THE", "ART & HE"]
  tab = open_after("^^vvv OTHER ^vvv^ THERE ^^^vv OTHER v^^^v THERE vvv^^ HEART vv^^^")
  expect tab.texts(css(".gold")) == signs and tab.count(css(".notice")) == 0
  expect Set.of(tab.texts(css(".trade"))).size == 6
  play_moves(tab, "OTHER")
  expect tab.is_visible("Dusk, and everyone's called in for tea")
  expect tab.texts(css(".gold")) == signs
}

test "a goal after the last car gets its inn after all six shops, until it's taken back" {
  shops: List<Text> = ["HE & ART", "OR & THE", "THE & RE", "OR & THE", "THE & RE", "OR & THE"]
  tab = open_after("{six_partings} EARTH")
  expect tab.texts(css(".gold")) == shops + ["THE EARTH"]
  expect tab.texts(css(".trade"))[6] == "FREE HOUSE"
  tab.click("Take back")
  expect tab.texts(css(".gold")) == shops and tab.count(css(".shop")) == 6
}

test "every goal's inn is on the screen, however many cars it took and however wide the screen" {
  set_time_limit(120s)
  (cars, detour) = each(
    (2, ""),
    (3, "THERE ^^^vv"),
    (4, "OTHER ^vvv^ THERE ^^^vv"),
    (5, "THERE ^^^vv OTHER ^vvv^ THERE ^^^vv"),
    (6, "OTHER ^vvv^ THERE ^^^vv OTHER ^vvv^ THERE ^^^vv"),
  )

  tab = open_after("^^vvv {detour} OTHER ^vvv^ EARTH")
  expect tab.texts(css(".gold"))[cars..] == ["THE EARTH"]
  tab.set_reduced_motion(true)
  for width in [360, 800, 320, 916, 1100, 1366] {
    tab.resize(width, 768)
    wait(100ms)
    shops = tab.bounding_boxes(css(".shop"))
    expect shops[cars].x >= 0.0 and shops[cars].x + shops[cars].width <= F64(width)

    // A wide street doesn't scroll, so the inn mustn't push the first shop off it.
    if width > 915 { expect shops[0].x >= 0.0 }
  }
}
