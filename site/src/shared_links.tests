// Reports that are copied, and the readers who follow their links.
import test_tabs { css, open_tab, wait }
import ./steps {
  choose, choose_day, copied_report, follow_nan, heading, january_clock, messages, open_after,
  open_muted, play_moves, player_win, results, shirts, start_friendly, streaks,
}

with test_tabs

const orbit_day = "/#2027-01-11/ORBIT"

test "a friendly's link opens it with the reader's own moves, and only once" {
  sender = open_after("")
  start_friendly(sender, "PLAYER")
  play_moves(sender, player_win)
  expect copied_report(sender).ends_with("THE ASLEEP, FREE HOUSE\n/#PLAYER")

  reader = open_muted(address: "/#PLAYER", browser: "reader")
  expect shirts(reader, "road") == "PLAYER" and messages(reader) == []
  reader.reload()
  play_moves(reader, "^vvv^^ REPEAL")
  for _ in 0..2 {
    choose(reader, "GROAN")
    reader.visit("/#PLAYER")
    expect shirts(reader, "road") == "REPEAL"
  }

  choose(reader, "GROAN")
  reader.reload()
  expect shirts(reader, "road") == "GROAN"
  expect shirts(open_tab("/#PLAYER", browser: "reader"), "road") == "REPEAL"
}

test "a damaged or refused link gets a message, and the page opens as usual" {
  (link, message) = each(
    ("/#FRIEND", "That match won't open. Everyday words can't win FRIEND before the last car."),
    ("/#PLAYE", "That match won't open. PLAYE isn't in the word list."),
    ("/#PLAY", "That match won't open. A kick-off word needs five to seven letters."),
    (
      "/#2027-03-01/WHITE",
      "That match won't open. Everyday words can't win WHITE before the last car.",
    ),
    ("/#2027-01-1", "That link is damaged."),
    ("/#%E0%A4%A", "That link is damaged."),
  )

  reader = open_muted(address: link, browser: "reader")
  expect shirts(reader, "road") == "HEART" and messages(reader) == [message]
  choose(reader, "GROAN")
  reader.reload()
  expect messages(reader) == []
  again = open_tab(link, browser: "reader")
  expect shirts(again, "road") == "GROAN" and messages(again) == [message]
}

test "a day's report gives away no move" with Clock = january_clock("11T08:00") {
  tab = open_after("")
  choose_day(tab, 0)
  follow_nan(tab)
  expect copied_report(tab) == """
    Car Coming Through: Monday 11 January 2027
    ORBIT
    Won in 2 cars, on par. Streak: 1.
    {orbit_day}
    """
}

test "a day's link opens that day while it's listed, and otherwise a friendly" {
  (day, section) = each((10, "friendlies"), (11, "days"), (17, "days"), (18, "friendlies"))
  with Clock = january_clock("{day}T08:00") {
    reader = open_muted(address: orbit_day, browser: "reader")
    follow_nan(reader, moves: 1)
    reader.click("Matches")
    expect reader.texts(css(".{section} [aria-current=true] strong")) == ["ORBIT"]
  }
}

test "winning tomorrow's word as a friendly doesn't play tomorrow's match"
    with Clock = january_clock("10T08:00") {
  reader = open_muted(address: orbit_day, browser: "reader")
  follow_nan(reader)
  wait(24h)
  choose_day(reader, 0)
  expect shirts(reader, "road") == "ORBIT" and heading(reader) == "Split into ? & ?"
  expect results(reader, "days")[0] == "ORBIT: Par 2" and streaks(reader) == "Streak 0, longest 0"
  expect results(reader, "friendlies") == ["ORBIT: Won in 2, on par"]
}
