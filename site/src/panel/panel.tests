import test_tabs { BrowserTab, css, wait }
import ../steps {
  advice, choose, copied_report, heading, jump, open_after, play_moves, quick_win, shirts,
  six_partings, type_word,
}

with test_tabs

test "a word is built by clicking children, spots and a bystander" {
  tab = open_after("^^vvv")
  expect tab.texts(css(".spot.ahead")) == ["2", "3"]
  expect advice(tab).ends_with("The ball can go to place 1, or forward to 2 or 3.")
  tab.click("Fill place 3 next")
  tab.click("H with the ball, on the far pavement")
  tab.click("A, on the near pavement")
  expect heading(tab) == "Run back on as A_H__"
  tab.click("A, in place 1")
  tab.click("Bystander O")
  for letter in ["T", "E", "R"] { tab.click(css(".player", text: letter)) }
  expect shirts(tab, "near") == "A"
  tab.click("Play on")
  expect shirts(tab, "road") == "OTHER" and tab.is_visible("H with the ball, in place 3")
}

test "the rings and the advice give every place in reach, and the forward ones stand out" {
  (word, moves, rings, ahead, others, forward) = each(
    ("TODAY", "^^vvv", "123", "23", "1", "2 or 3"),
    ("TODAY", "^^vvv TOADS ^^vvv STOAT ^vv^^", "1234", "34", "1 or 2", "3 or 4"),
    ("HEART", "^^vvv OTHER ^vvv^", "12345", "45", "1, 2 or 3", "4 or 5"),
    ("TODAY", "^^vvv TOADS ^^vvv STOAT ^vv^^ GOATS ^^v^v", "2345", "5", "2, 3 or 4", "5"),
  )

  tab = open_after("")
  choose(tab, word)
  expect tab.count(css(".spot.in-reach")) == 0
  play_moves(tab, moves)
  expect tab.texts(css(".spot.in-reach")).join("") == rings
  expect tab.texts(css(".spot.ahead")).join("") == ahead
  expect advice(tab).ends_with("can go to place {others}, or forward to {forward}.")
  expect tab.texts(css(".task strong")) == ["forward to {forward}"]
}

test "a foul is explained, and can't be played" {
  (word, reason) = each(
    ("TREAT", "H has the ball, and can't be swapped."),
    ("SHORE", "Only one bystander can come on for each car."),
    ("THARE", "THARE isn't in the word list."),
    ("HEART", "They were HEART before. It has to be a new word."),
    ("EARTH", "EARTH is a word, but the ball can only move two places for each car."),
  )

  tab = open_after("^^vvv {word}")
  expect advice(tab) == reason and tab.is_disabled("Play on")
  expect tab.count(css(".is-word")) == 0
}

test "a team that has the ball's letter twice is told what's wrong with the word itself" {
  set_time_limit(120s)
  capping = ("PARTING", "^^v^vvv RAPPING ^^^vvvv CAPPING ^^^vvvv")
  rereads = ("EARDRUM", "^^^vvvv DREAMER ^v^vv^^ REREADS ^vv^v^v")
  ((kick_off, moves), word, reason) = each(
    (capping, "PACKING", "PACKING is a word, but the ball can only move two places for each car."),
    (capping, "PARKING", "Only one bystander can come on for each car."),
    (capping, "CANNING", "P has the ball, and can't be swapped."),
    (capping, "CAPPING", "They were CAPPING before. It has to be a new word."),
    (capping, "CAMPING", "The ball stays where it is."),
    (rereads, "BARDERS", "BARDERS isn't in the word list."),
    (rereads, "CARDERS", "The ball gains 1 place."),
  )

  tab = open_after("")
  choose(tab, kick_off)
  play_moves(tab, moves)
  type_word(tab, word)
  expect advice(tab) == reason and tab.is_enabled("Play on") == (word is "CAMPING" | "CARDERS")
}

test "a fair word says what it does for the ball" {
  (moves, word, outlook) = each(
    ("^^vvv", "OTHER", "The ball gains 2 places."),
    ("^^vvv", "HEARS", "The ball stays where it is."),
    ("^^vvv OTHER ^vvv^", "THERE", "The ball drops back 1 place."),
    ("^^vvv", "CHART", "The ball gains 1 place, but CHART won't split for the next car."),
  )

  tab = open_after(moves)
  type_word(tab, word)
  expect advice(tab) == outlook and tab.is_enabled("Play on")
}

test "a word that won't split can be played, and taken back" {
  tab = open_after("^^vvv CHART")
  expect heading(tab) == "CHART won't split"
  tab.click("Take back")
  expect (shirts(tab, "far"), shirts(tab, "near")) == ("HE", "ART")
}

test "Enter on a foul doesn't press Take back again" {
  tab = open_after("^^vvv CHART")
  tab.click("Take back")
  play_moves(tab, "THARE")
  expect advice(tab) == "THARE isn't in the word list."
}

test "a half-made move is taken back before the last whole one" {
  tab = open_after("^^vvv")
  type_word(tab, "OTH")
  tab.click("Take back")
  expect heading(tab) == "Run back on as _____"
  tab.click("Take back")
  expect shirts(tab, "road") == "HEART" and tab.is_disabled("Take back")
}

test "a goal ends the match, and later keys do nothing" {
  tab = open_after(quick_win)
  tab.press("up")
  type_word(tab, "HE")
  expect heading(tab) == "Goal! You won in 2 cars, on par"
    and tab.has_text(css("q"), "H has done it!")
  expect advice(tab) == "HEART → OTHER → EARTH" and shirts(tab, "road") == "EARTH"
}

test "dusk falls after the sixth car, and a take-back can still save the day" {
  tab = open_after(six_partings)
  type_word(tab, "THERE")
  expect advice(tab).ends_with("that was the last car, so only a goal will do.")
  tab.press("enter")
  expect advice(tab).starts_with("The ball was 3 places short.")
  tab.click("Take back")
  play_moves(tab, "NORTH")
  expect heading(tab) == "Goal! You won in 6 cars, 4 over par"
}

test "a goal gets an inn named after it, and a report to copy" {
  tab = open_after("^^vvv OTHER v^^^v EARTH")
  expect tab.texts(css(".gold")) == ["HE & ART", "THE & OR", "THE EARTH"]
  expect copied_report(tab) == """
    Car Coming Through: Jubilee Street
    HEART → OTHER → EARTH
    Won in 2 cars, on par. Now open:
    HE & ART, PICTURE FRAMERS
    THE & OR, SOLICITORS
    THE EARTH, FREE HOUSE
    /#HEART
    """
}

// Both clicks land on the same point, whatever the first one leaves there.
fn click_twice(tab: BrowserTab, target: Str) {
  box = tab.bounding_box(target)
  tab.point_at(target, box.width / 2.0, box.height / 2.0)
  for _ in 0..2 {
    tab.pointer_down()
    tab.pointer_up()
    wait(120ms)
  }
}

test "a double click on the last move doesn't take it back" {
  tab = open_after(six_partings)
  type_word(tab, "THERE")
  click_twice(tab, "Play on")
  expect heading(tab).starts_with("Dusk")
}

test "a double click plays any move once, whatever it leads to" {
  set_time_limit(120s)
  (width, height) = each((390, 800), (1366, 768))
  (earlier, move, outcome) = each(
    ("", "^^vvv", "Run back on as _____"),
    ("^^vvv", "OTHER", "Split into ? & ?"),
    ("^^vvv", "CHART", "CHART won't split"),
    ("^^vvv OTHER ^vvv^", "EARTH", "Goal! You won in 2 cars, on par"),
    (six_partings, "THERE", "Dusk, and everyone's called in for tea"),
  )

  tab = open_after(earlier)
  tab.resize(width, height)
  if move.has('^') { jump(tab, move) } else { type_word(tab, move) }
  click_twice(tab, css(".buttons .primary"))
  expect heading(tab) == outcome and tab.count(css(".nan")) == 0
}

test "a rude word isn't painted on a shop" {
  tab = open_after("")
  choose(tab, "HEATER")
  play_moves(tab, "v^^^vv HEARSE ^^vvvv")
  expect advice(tab) == "ARSE isn't in the word list." and tab.is_disabled("Wave it through")
  tab.press("escape")
  play_moves(tab, "^vvvv^")
  expect tab.texts(css(".gold")) == ["EAT & HER", "HE & EARS"]
}

test "the team doesn't line up as a rude word" {
  tab = open_after("")
  choose(tab, "NECTAR")
  play_moves(tab, "^^v^vv ENACTS ^^vvvv INCEST")
  expect advice(tab) == "INCEST isn't in the word list." and tab.is_disabled("Play on")
  tab.press("escape")
  play_moves(tab, "INSECT")
  expect shirts(tab, "road") == "INSECT" and tab.is_visible("N with the ball, in place 2")
  expect tab.texts(css(".gold")) == ["NET & CAR", "EN & ACTS"] and tab.is_visible("Car!")
}
