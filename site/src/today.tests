// The match of the day, on the page.
import test_tabs { BrowserTab, css, open_blank_tab, wait }
import ./steps {
  choose_day, follow_nan, heading, january_clock, open_after, results, shirts, start_friendly,
}

with test_tabs

fn is_marked(tab: BrowserTab) -> Bool { tab.count(css(".marked[aria-label=Matches]")) == 1 }

test "Tokyo and Los Angeles have the same matches at 08:00 on 11 January by their own clocks" {
  (zone, start) = each(("Asia/Tokyo", "10T23:00"), ("America/Los_Angeles", "11T16:00"))
  with Clock = january_clock(start) {
    tab = open_blank_tab()
    tab.set_time_zone(zone)
    tab.visit("/")
    tab.click("Matches")
    dates = tab.texts(css(".date"))
    expect (dates.size, dates[0], dates[6]) == (7, "Today, Monday 11 January", "Tuesday 5 January")
    expect tab.texts(css(".days strong")).join(" ")
      == "ORBIT SCARING PHASING BAWLED SEASON SWEETS SWINE"

    // The list moves on at midnight, even while it's open.
    wait(16h - 1s)
    expect tab.texts(css(".date")) == dates
    wait(1s)
    expect tab.texts(css(".date"))[..2] == ["Today, Tuesday 12 January", "Monday 11 January"]
    wait(24h * 4)
    expect tab.texts(css(".days strong")).map(word => word.size) == [7, 6, 6, 6, 5, 5, 7]
  }
}

test "only today's win takes the mark off Matches, and a friendly with its word is another match"
    with Clock = january_clock("11T08:00") {
  tab = open_after("")
  choose_day(tab, 6)
  follow_nan(tab)
  start_friendly(tab, "ORBIT")
  expect tab.has_text(css("q"), "A friendly")
  follow_nan(tab)
  choose_day(tab, 0)
  expect shirts(tab, "road") == "ORBIT" and is_marked(tab)
  expect tab.has_text(css("q"), "Monday 11 January!")
  follow_nan(tab)
  expect not is_marked(tab)
  expect results(tab, "days").map(it => it.ends_with("on par"))
    == [true, false, false, false, false, false, true]
}

test "the open match stays when its day leaves the list, even through a reload"
    with Clock = january_clock("11T23:00") {
  tab = open_after("")
  choose_day(tab, 6)
  wait(2h)
  tab.reload()
  expect shirts(tab, "road") == "SWINE" and results(tab, "days")[6].starts_with("SWEETS")
}
