// Where the ball goes, in a word that has its letter more than once.
import test_tabs { BrowserTab, css, wait }
import ./steps { advice, follow_nan, heading, open_after, play_moves, start_friendly, type_word }

with test_tabs

const stays = "The ball stays where it is."
const gains = "The ball gains 1 place."

// NIP & PING, with the ball in place 3.
fn open_nipping() -> BrowserTab {
  tab = open_after("")
  start_friendly(tab, "PAINING")
  play_moves(tab, "v^vvvvv NIPPING ^^^vvvv")
  tab
}

fn place_the_ball(tab: BrowserTab, place: Int, way: Str) {
  spot = "Fill place {place} next"
  if way == "dragged" {
    tab.drag(css(".carrier"), spot)
  } else {
    for target in [spot, css(".carrier")] { tab.click(target) }
  }

  wait(1s)
}

test "typing Nan's word puts the ball where she says, and everyday words win from there" {
  set_time_limit(120s)
  tab = open_nipping()
  tab.click("Ask Nan")
  expect tab.texts(css(".nan p")) == ["Swap N for R, and try R _ P _ _ _ _."]
  type_word(tab, "RIPPING")
  expect advice(tab) == stays
  tab.press("enter")
  while not heading(tab).starts_with("Goal!") {
    tab.click("Ask Nan")
    expect not tab.has_text(css(".nan p"), "rare word")
    tab.click("Show me")
    tab.press("enter")
  }

  expect heading(tab).starts_with("Goal! You won in 6 cars")
}

test "any other typed word has the ball as far forward as it may go" {
  tab = open_nipping()
  (word, asks) = each(("TIPPING", 1), ("RIPPING", 0), ("RIPPING", 2))
  for _ in 0..asks { tab.click("Ask Nan") }
  type_word(tab, word)
  expect advice(tab) == gains
}

test "the ball's child stays where they were dragged or tapped, whatever Nan says" {
  set_time_limit(120s)
  tab = open_nipping()
  (way, place, outlook) = each(("dragged", 3, stays), ("tapped", 3, stays), ("dragged", 4, gains))
  if place == 4 { tab.click("Ask Nan") }
  place_the_ball(tab, place, way)
  type_word(tab, "RIPING")
  expect heading(tab) == "Run back on as RIPPING" and advice(tab) == outlook
}
