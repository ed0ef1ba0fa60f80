// Where the ball goes, in a word that has its letter more than once.
import test_tabs { BrowserTab, css, wait }
import ./rules/helpers { played, position_of }
import ./rules/model { Position, listed }
import ./steps { advice, heading, open_after, play_moves, start_friendly, type_word }
import ./story/hint { hint_for }

with test_tabs

const stays = "The ball stays where it is."
const gains = "The ball gains 1 place."

// NIP & PING, with the ball in place 3.
fn open_nipping() -> BrowserTab {
  tab = open_after("")
  start_friendly(tab, "PAINING")
  play_moves(tab, "v^vvvvv NIPPING ^^^vvvv")
  tab
}

fn place_the_ball(tab: BrowserTab, place: Int, way: Str) {
  spot = "Fill place {place} next"
  if way == "dragged" {
    tab.drag(css(".carrier"), spot)
  } else {
    for target in [spot, css(".carrier")] { tab.click(target) }
  }

  wait(1s)
}

test "typing Nan's word puts the ball where she says, and everyday words win from there" {
  set_time_limit(120s)
  tab = open_nipping()
  tab.click("Ask Nan")
  expect tab.texts(css(".nan p")) == ["Swap N for R, and try R _ P _ _ _ _."]
  type_word(tab, "RIPPING")
  expect advice(tab) == stays
  tab.press("enter")
  while not heading(tab).starts_with("Goal!") {
    tab.click("Ask Nan")
    expect not tab.has_text(css(".nan p"), "rare word")
    tab.click("Show me")
    tab.press("enter")
  }

  expect heading(tab).starts_with("Goal! You won in 6 cars")
}

test "any other typed word has the ball as far forward as it may go" {
  tab = open_nipping()
  (word, asks) = each(("TIPPING", 1), ("RIPPING", 0), ("RIPPING", 2))
  for _ in 0..asks { tab.click("Ask Nan") }
  type_word(tab, word)
  expect advice(tab) == gains
}

test "the ball's child stays where they were dragged or tapped, whatever Nan says" {
  set_time_limit(120s)
  tab = open_nipping()
  (way, place, outlook) = each(("dragged", 3, stays), ("tapped", 3, stays), ("dragged", 4, gains))
  if place == 4 { tab.click("Ask Nan") }
  place_the_ball(tab, place, way)
  type_word(tab, "RIPING")
  expect heading(tab) == "Run back on as RIPPING" and advice(tab) == outlook
}

// Types the word, round any place that the ball's child is tapped into first.
fn make_word(tab: BrowserTab, word: Str, by_hand: Int?) {
  tab.press("escape")
  place = by_hand else return type_word(tab, word)
  place_the_ball(tab, place + 1, "tapped")
  type_word(tab, word[..place] + word[place + 1..])
}

test "the ball goes where it was put if that's fair, or else where Nan says, or else forward" {
  set_time_limit(240s)
  (script, moves) = each(
    ("PAINING PINING+A NIPPING NIP+PING", "v^vvvvv NIPPING ^^^vvvv"),
    ("TODAY TO+DAY TOADS TO+ADS STOAT SAT+TO", "^^vvv TOADS ^^vvv STOAT ^vv^^"),
    ("EARDRUM EAR+DRUM", "^^^vvvv"),
  )

  game = played(script)
  :run_on(hers, _) = hint_for(game) else panic("she can win from here")
  (fair, letter) = (position_of(game).next(listed(:generous)), game.team().carrier().letter)
  twice = fair.map(it => copy it.word).filter(word => word.bytes.count(it => it == letter) > 1)
  tab = open_after("")
  tab.set_reduced_motion(true)
  start_friendly(tab, game.teams[0].word())
  play_moves(tab, moves)
  has_clue = each(false, true)
  if has_clue { tab.click("Ask Nan") }
  for word in twice[..min(3, twice.size)] + [hers.word()] {
    for place in 0..=word.size {
      by_hand: Int? = if place < word.size { place } else { none }
      if by_hand is not none and word[place] != letter { continue }
      make_word(tab, word, by_hand)
      ball = if fair.has(Position { word, ball: place }) {
        place
      } else if has_clue and word == hers.word() {
        hers.ball
      } else {
        fair.filter(it => it.word == word).map(it => it.ball).max() else panic("it's a fair word")
      }

      expect heading(tab) == "Run back on as {word}" and tab.is_enabled("Play on")
      expect tab.is_visible("{Char(letter)} with the ball, in place {ball + 1}")
    }
  }
}

test "a ball's child who is called back and typed on again is no longer held in place" {
  tab = open_nipping()
  place_the_ball(tab, 3, "tapped")
  tab.press(each("backspace", "escape"))
  type_word(tab, "RIPPING")
  expect advice(tab) == gains
}

test "Nan's word has the ball where she says, even if it's finished before she's asked" {
  tab = open_nipping()
  type_word(tab, "RIPPING")
  tab.click("Ask Nan")
  expect advice(tab) == stays
}

test "a word that's typed over the one that Nan lined up has the ball as far forward as it may go" {
  tab = open_nipping()
  for button in ["Ask Nan", "Show me"] { tab.click(button) }
  expect advice(tab) == stays
  wait(1s)
  tab.click("R, in place 1")
  type_word(tab, "T")
  expect heading(tab) == "Run back on as TIPPING" and advice(tab) == gains
}

test "a child who's dragged onto the ball's child places the ball by hand, for the next word too" {
  tab = open_nipping()
  type_word(tab, "RIPPING")
  expect advice(tab) == gains
  wait(1s)
  is_dragged = each(true, false)
  if is_dragged {
    tab.drag("P, in place 3", css(".carrier"))
    wait(1s)
    expect advice(tab) == stays
  }

  tab.click("R, in place 1")
  type_word(tab, "T")
  expect heading(tab) == "Run back on as TIPPING"
  expect advice(tab) == if is_dragged { stays } else { gains }
}

test "the ball stays where Nan said, once she has been sent away" {
  tab = open_nipping()
  tab.click("Ask Nan")
  type_word(tab, "RIPPING")
  expect advice(tab) == stays and tab.count(css(".nan")) == 1
  tab.click("Ask Nan")
  expect advice(tab) == stays and tab.count(css(".nan")) == 0
}
