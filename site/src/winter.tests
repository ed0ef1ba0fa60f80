// Matches on a winter evening, on the page.
import test_tabs { BrowserTab, css, open_tab, role, wait }
import ./steps {
  advice, choose, choose_day, copied_report, follow_nan, heading, january_clock, jump, open_after,
  open_muted, play_moves, player_win, quick_win, results, shirts, start_friendly, type_word,
}

with test_tabs

const switch = "Winter evening"

fn open_in_winter(moves: Str) -> BrowserTab {
  tab = open_after("")
  tab.click(switch)
  play_moves(tab, moves)
  tab
}

fn clock(tab: BrowserTab) -> Text { tab.texts(css(".clock")).join("") }

fn is_winter(tab: BrowserTab) -> Bool { tab.has_text(css(".venue"), "winter") }

test "winter starts off, and turning it on gives that match four cars and the same par" {
  tab = open_after("")
  expect not tab.is_checked(switch) and not is_winter(tab)
  tab.click(switch)
  expect tab.texts(css(".scoreboard p")) == ["Jubilee Street · par 2 · winter", "4 cars till dusk"]
  expect tab.is_checked(switch) and tab.count(css(".clock span")) == 4
  expect tab.is_disabled("Take back")
  choose(tab, "GROAN")
  expect not tab.is_checked(switch) and clock(tab) == "6 cars till dusk"
}

test "winter is fixed while a move stands, outlasts a reload and Start again, and tabs follow it" {
  (tab, second) = (open_in_winter("^^vvv"), open_tab("/"))
  expect tab.count(role(:switch)) == 0 and is_winter(tab)
  tab.reload()
  expect tab.count(role(:switch)) == 0 and clock(tab) == "3 cars till dusk"
  buttons: List<Text> = each(["Take back"], ["Start again", "Back to kick-off"])
  for button in buttons { tab.click(button) }
  tab.click("Start again")
  for it in [tab, second] {
    expect it.is_checked(switch) and clock(it) == "4 cars till dusk"
  }

  tab.click(switch)
  for it in [tab, second] {
    expect not it.is_checked(switch) and clock(it) == "6 cars till dusk"
  }
}

test "turning winter on doesn't list a friendly, and it's still on when that's opened again" {
  tab = open_after("")
  start_friendly(tab, "PLAYER")
  tab.click(switch)
  expect results(tab, "friendlies") == []
  choose(tab, "HEART")
  expect not tab.is_checked(switch)
  start_friendly(tab, "PLAYER")
  expect tab.is_checked(switch) and clock(tab) == "4 cars till dusk"
  play_moves(tab, player_win)
  expect heading(tab) == "Goal! You won in 3 cars, on par, on a winter evening"
  expect tab.count(css(".task .day")) == 0
}

test "a day's winter isn't another day's, or a friendly's with its word"
    with Clock = january_clock("11T08:00") {
  tab = open_after("")
  choose_day(tab, 0)
  tab.click(switch)
  start_friendly(tab, "ORBIT")
  expect not is_winter(tab)
  choose_day(tab, 1)
  expect not is_winter(tab)
  choose_day(tab, 0)
  expect is_winter(tab)
}

test "a match that everyday words can't win before a fourth car says why it has no winter" {
  tab = open_after("")
  choose(tab, each("TODAY", "PIRATE"))
  expect tab.is_disabled(role(:switch)) and clock(tab) == "6 cars till dusk"
  expect tab.texts(css(".winter-switch")) == ["Winter evening needs par 3 or less"]
}

test "the keys alone turn winter on, and then play as usual" {
  tab = open_after("")
  tab.press("tab")
  expect tab.is_focused(switch)
  tab.press(each("space", "enter"))
  tab.press("up")
  expect is_winter(tab) and shirts(tab, "far") == "H"
  tab.press("enter")
  play_moves(tab, "^vvv")
  expect is_winter(tab) and tab.texts(css(".gold")) == ["HE & ART"]
}

test "the switch leaves a drafted parting for Enter to play" {
  tab = open_after("")
  jump(tab, "^^vvv")
  tab.press_in(switch, "space")
  tab.press("enter")
  expect tab.texts(css(".gold")) == ["HE & ART"] and clock(tab) == "3 cars till dusk"
}

test "Nan goes back from a goal that would come after a winter's dusk, and otherwise carries on" {
  (is_in_winter, score) =
    each((true, "4 cars, 2 over par, on a winter evening"), (false, "5 cars, 3 over par"))
  moves = "^^vvv HEARD ^^v^v HIRED"
  tab = if is_in_winter { open_in_winter(moves) } else { open_after(moves) }
  if is_in_winter {
    for button in ["Ask Nan", "Take me back"] { tab.click(button) }
    expect (shirts(tab, "far"), shirts(tab, "near")) == ("HER", "AD")
  }

  follow_nan(tab)
  expect heading(tab) == "Goal! You won in {score}"
}

const three_cars = "^^vvv OTHER ^vvv^ THERE ^^^vv OTHER"

// Its colours, and how far the sun has dropped.
fn sky(tab: BrowserTab) -> List<Text?> {
  [tab.attribute(css(".sky"), "style"), tab.attribute(css("main"), "style")]
}

test "the fourth car is a winter evening's last, and the street, the advice and the wireless know" {
  set_time_limit(120s)
  tab = open_in_winter(three_cars)
  expect tab.is_visible("Last car!") and tab.name_of(css(".car svg")) == "the last bus"
  expect tab.has_text(css("q"), "It is now or it is bath time.")
  play_moves(tab, "^vvv^")
  expect tab.has_text(css("q"), "the last bus glides home")
  type_word(tab, "THERE")
  expect advice(tab).ends_with("that was the last car, so only a goal will do.")
  tab.press("enter")
  play_moves(tab, "^^^vv")
  expect heading(tab).starts_with("Dusk") and shirts(tab, "road") == "THERE"
  expect clock(tab) == "0 cars till dusk" and is_winter(tab) and tab.count(css(".car")) == 0

  usual = open_muted(browser: "usual")
  play_moves(usual, three_cars)
  expect usual.is_visible("Car!") and not usual.has_text(css("q"), "bath time")
  play_moves(usual, "^vvv^ THERE")
  expect clock(usual) == "2 cars till dusk" and sky(usual) != sky(tab)
  play_moves(usual, "^^^vv OTHER ^vvv^ THERE")
  expect heading(usual).starts_with("Dusk") and sky(usual) == sky(tab)
}

test "How to play explains a winter evening" {
  tab = open_after("")
  tab.click("How to play")
  expect tab.has_text(
    css("dialog"),
    "“Winter evening” at the kick-off, and dusk comes after 4 cars.",
  )
}

test "a winter goal is a win like any other, and its result and its report say that it was winter" {
  tab = open_in_winter(quick_win)
  expect heading(tab) == "Goal! You won in 2 cars, on par, on a winter evening"
  expect copied_report(tab).lines()[2] == "Won in 2 cars, on par, on a winter evening. Now open:"
  expect results(tab, "cup")[0] == "HEART: Won in 2, on par"
  wait(1s)
  tab.click("Next match")
  expect shirts(tab, "road") == "GROAN" and clock(tab) == "6 cars till dusk" and not is_winter(tab)
}

test "a take-back at a winter's dusk can still score, and the inn comes after four shops" {
  tab = open_in_winter("{three_cars} ^vvv^ THERE")
  tab.click("Take back")
  play_moves(tab, "EARTH")
  expect heading(tab) == "Goal! You won in 4 cars, 2 over par, on a winter evening"
  expect tab.texts(css(".gold")) == ["HE & ART", "OR & THE", "THE & RE", "OR & THE", "THE EARTH"]
}

test "a winter's day counts towards the streak, and its link doesn't carry the choice"
    with Clock = january_clock("11T08:00") {
  tab = open_after("")
  choose_day(tab, 0)
  tab.click(switch)
  play_moves(tab, "^^vvv RIOTS ^v^^v RATIO")
  expect tab.texts(css(".task .day")) == ["Monday 11 January · streak 1"]
  expect tab.count(css(".marked")) == 0
  expect copied_report(tab) == """
    Car Coming Through: Monday 11 January 2027
    ORBIT
    Won in 2 cars, on par, on a winter evening. Streak: 1.
    /#2027-01-11/ORBIT
    """

  reader = open_tab("/#2027-01-11/ORBIT", browser: "reader")
  expect shirts(reader, "road") == "ORBIT" and not reader.is_checked(switch)
}
