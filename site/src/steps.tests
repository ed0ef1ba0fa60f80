// What the page tests do, and what they read back.
import test_tabs { BrowserTab, css }

// "^" sends the next child to the far pavement, and "v" to the near one.
pub fn jump(tab: BrowserTab, arrows: Str) {
  for arrow in arrows.bytes {
    tab.press(if arrow == '^' { "up" } else { "down" })
  }
}

pub fn part(tab: BrowserTab, arrows: Str) {
  jump(tab, arrows)
  tab.press("enter")
}

pub fn shirts(tab: BrowserTab, lane: Str) -> Text {
  tab.texts(css(".player[data-lane={lane}]")).join("")
}

pub fn advice(tab: BrowserTab) -> Text { tab.texts(css(".task p")).join("") }
