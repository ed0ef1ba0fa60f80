// Matches from a word that the player types.
import test_tabs { css }
import ./steps {
  choose, choose_day, follow_nan, heading, open_after, play_moves, player_win, results, shirts,
  start_friendly,
}

with test_tabs

test "PLAYER is won on par, and counts towards no cup" {
  tab = open_after("")
  start_friendly(tab, " player ")
  expect shirts(tab, "road") == "PLAYER" and tab.texts(css(".venue")) == ["Gosling Court · par 3"]
  play_moves(tab, player_win)
  expect heading(tab) == "Goal! You won in 3 cars, on par"
  expect tab.texts(css(".gold")) == ["PER & LAY", "REEL & PA", "LED & APE", "THE ASLEEP"]
  expect results(tab, "friendlies") == ["PLAYER: Won in 3, on par"]
  expect results(tab, "cup").count(it => it.contains(": Par ")) == 18
}

test "a rare word kicks off, and a cup's word opens its cup match" {
  tab = open_after("^^vvv")
  start_friendly(tab, "TENOR")
  tab.reload()
  expect shirts(tab, "road") == "TENOR" and tab.has_text(css(".venue"), "par 2")
  start_friendly(tab, "heart")
  play_moves(tab, "OTHER")
  expect tab.texts(css(".venue")) == ["Jubilee Street · par 2"] and shirts(tab, "road") == "OTHER"
  expect results(tab, "friendlies") == []
}

test "a refused word gets its reason and its offers, and leaves the open match alone" {
  (word, reason, offers) = each(
    ("BALL", "A kick-off word needs five to seven letters.", ""),
    ("FOOTBALL", "A kick-off word needs five to seven letters.", ""),
    ("freind", "FREIND isn't in the word list.", "REFUND REWIND ADMIRE"),
    ("FRIEND", "Everyday words can't win FRIEND before the last car.", "REFUND REWIND ADMIRE"),
    ("WHITE", "Everyday words can't win WHITE before the last car.", "WHEAT AWAIT EARTH"),
  )

  tab = open_after("^^vvv")
  tab.press("o")
  saved = tab.stored(:local, "season")
  start_friendly(tab, word)
  expect tab.texts(css("form [role=alert]")) == [reason]
  expect tab.texts(css(".offers button")).join(" ") == offers
  tab.press("backspace")
  tab.click("Close")
  expect heading(tab) == "Run back on as O____" and tab.stored(:local, "season") == saved
}

test "choosing an offer kicks it off" {
  tab = open_after("")
  start_friendly(tab, "FRIEND")
  tab.click("REFUND")
  expect shirts(tab, "road") == "REFUND" and tab.count(css("dialog")) == 0
}

test "only letters count towards a word's length, and an offer of a cup's word opens that match" {
  tab = open_after("")
  choose(tab, "GROAN")
  start_friendly(tab, "HEART!")
  expect tab.texts(css("form [role=alert]")) == ["HEART! isn't in the word list."]
  expect tab.texts(css(".offers button")) == ["EARTH", "HEART", "HEARD"]
  tab.click(css(".offers button", text: "HEART"))
  expect tab.texts(css(".venue")) == ["Jubilee Street · par 2"] and results(tab, "friendlies") == []
}

test "friendlies are listed by their latest move, and resume where they were left" {
  tab = open_after("")
  start_friendly(tab, "PLAYER")
  play_moves(tab, "^vvv^^")
  start_friendly(tab, "TENOR")
  expect results(tab, "friendlies") == ["PLAYER: Par 3"]
  play_moves(tab, "^^^vv")
  tab.click("Take back")
  start_friendly(tab, "player")
  expect results(tab, "friendlies") == ["TENOR: Par 2", "PLAYER: Par 3"]
  play_moves(tab, "REPEAL")
  for word in ["TENOR", "PLAYER"] { choose(tab, word) }
  expect shirts(tab, "road") == "REPEAL"
  expect results(tab, "friendlies") == ["PLAYER: Par 3", "TENOR: Par 2"]
}

test "after a goal outside the cups, Next match opens Matches, and the keys play what's chosen" {
  tab = open_after("")
  if each(true, false) { start_friendly(tab, "TENOR") } else { choose_day(tab, 0) }
  follow_nan(tab)
  tab.click("Next match")
  tab.click(css(".tie strong", text: "HEART"))
  play_moves(tab, "^^vvv")
  expect tab.texts(css(".gold")) == ["HE & ART"]
}
