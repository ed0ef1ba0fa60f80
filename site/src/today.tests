// The match of the day, on the page.
import test_tabs { BrowserTab, css, open_blank_tab, wait }
import ./steps {
  choose_day, follow_nan, heading, january_clock, open_after, results, shirts, start_friendly,
  streaks, win_day,
}

with test_tabs

fn is_marked(tab: BrowserTab) -> Bool { tab.count(css(".marked[aria-label=Matches]")) == 1 }

test "Tokyo and Los Angeles have the same matches at 08:00 on 11 January by their own clocks" {
  (zone, start) = each(("Asia/Tokyo", "10T23:00"), ("America/Los_Angeles", "11T16:00"))
  with Clock = january_clock(start) {
    tab = open_blank_tab()
    tab.set_time_zone(zone)
    tab.visit("/")
    tab.click("Matches")
    dates = tab.texts(css(".date"))
    expect (dates.size, dates[0], dates[6]) == (7, "Today, Monday 11 January", "Tuesday 5 January")
    expect tab.texts(css(".days strong")).join(" ")
      == "ORBIT SCARING PHASING BAWLED SEASON SWEETS SWINE"

    // The list moves on at midnight, even while it's open.
    wait(16h - 1s)
    expect tab.texts(css(".date")) == dates
    wait(1s)
    expect tab.texts(css(".date"))[..2] == ["Today, Tuesday 12 January", "Monday 11 January"]
    wait(24h * 4)
    expect tab.texts(css(".days strong")).map(word => word.size) == [7, 6, 6, 6, 5, 5, 7]
  }
}

test "only today's win takes the mark off Matches, and a friendly with its word is another match"
    with Clock = january_clock("11T08:00") {
  tab = open_after("")
  choose_day(tab, 6)
  follow_nan(tab)
  start_friendly(tab, "ORBIT")
  expect tab.has_text(css("q"), "A friendly")
  follow_nan(tab)
  choose_day(tab, 0)
  expect shirts(tab, "road") == "ORBIT" and is_marked(tab)
  expect tab.has_text(css("q"), "Monday 11 January!")
  follow_nan(tab)
  expect not is_marked(tab)
  expect results(tab, "days").map(it => it.ends_with("on par"))
    == [true, false, false, false, false, false, true]
}

test "the open match stays when its day leaves the list, even through a reload"
    with Clock = january_clock("11T23:00") {
  tab = open_after("")
  choose_day(tab, 6)
  wait(2h)
  tab.reload()
  expect shirts(tab, "road") == "SWINE" and results(tab, "days")[6].starts_with("SWEETS")
}

test "a streak counts the days won on their own dates, and nothing undoes one"
    with Clock = january_clock("11T08:00") {
  set_time_limit(120s)
  tab = open_after("")
  for _ in [11, 12] {
    win_day(tab, 0)
    wait(24h)
  }

  expect streaks(tab) == "Streak 2, longest 2" and is_marked(tab)
  wait(24h)
  expect streaks(tab) == "Streak 0, longest 2"
  win_day(tab, 1)
  expect results(tab, "days")[1] == "HAIRED: Won in 3, on par"
    and streaks(tab) == "Streak 0, longest 2"
  win_day(tab, 0)
  for button in ["Take back", "Start again", "Back to kick-off"] { tab.click(button) }
  tab.reload()
  expect shirts(tab, "road") == "HEARSE"
  expect streaks(tab) == "Streak 1, longest 2" and not is_marked(tab)
}

test "a goal just after midnight is a win, but doesn't start a streak"
    with Clock = january_clock("11T23:59") {
  tab = open_after("")
  choose_day(tab, 0)
  follow_nan(tab, moves: 3)
  position = tab.screen()
  wait(2m)
  expect tab.screen() == position and results(tab, "days")[0] == "SHOUT: Par 3"
  follow_nan(tab, moves: 1)
  expect results(tab, "days")[1] == "ORBIT: Won in 2, on par"
  expect streaks(tab) == "Streak 0, longest 0" and is_marked(tab)
}

test "a day's result names the day and the streak as it is now, and a friendly's names neither"
    with Clock = january_clock("11T08:00") {
  set_time_limit(120s)
  tab = open_after("")
  win_day(tab, 0)
  expect tab.texts(css(".task .day")) == ["Monday 11 January · streak 1"]
  wait(24h)
  win_day(tab, 0)
  expect tab.texts(css(".task .day")) == ["Tuesday 12 January · streak 2"]
  wait(48h)
  expect tab.texts(css(".task .day")) == ["Tuesday 12 January · streak 0"]
  win_day(tab, 1)
  expect tab.texts(css(".task .day")) == ["Wednesday 13 January · streak 0"]
  start_friendly(tab, "ORBIT")
  follow_nan(tab)
  expect heading(tab).starts_with("Goal!") and tab.count(css(".task .day")) == 0
}
