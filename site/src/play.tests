// Plays whole matches on the page, in all three cups.
import random
import test_tabs { BrowserTab, css }
import ./rules/fixtures { Fixture, solution }
import ./rules/helpers { played }
import ./rules/model { Position, dusk_after, listed, splits }
import ./steps { advice, choose, heading, open_after, part, shirts, type_word }

with test_tabs

// `pavements` has the far and near words for each car so far.
type Stage {
  dusk: Int,
  position: Position,
  pavements: List<(Text, Text)> = [],
  is_parted: Bool = false,
}

fn expect_shown(tab: BrowserTab, stage: Stage, words: Set<Text>) {
  Position { word, ball } = stage.position
  (cars, is_goal) = (stage.pavements.size, stage.position.is_goal())
  var signs = stage.pavements.map(((far, near)) => "{far} & {near}")
  if is_goal { signs.push("THE {word}") }
  expect tab.texts(css(".gold")) == signs and tab.count(css(".passed")) == cars
  expect tab.count(css(".clock span")) == stage.dusk
  expect tab.is_visible(css(".shout", text: "Last car!"))
    == (cars == stage.dusk - 1 and not stage.is_parted and not is_goal)
  if stage.is_parted {
    expect (shirts(tab, "far"), shirts(tab, "near")) == stage.pavements[cars - 1]
    return
  }

  expect shirts(tab, "road") == word
  expect tab.is_visible("{Char(word[ball])} with the ball, in place {ball + 1}")
  expect heading(tab).starts_with(
    if is_goal {
      "Goal! You won in {cars} cars"
    } else if cars == stage.dusk {
      "Dusk"
    } else if splits(word, words).is_empty() {
      "{word} won't split"
    } else {
      "Split into"
    }
  )
}

fn let_a_car_through(tab: BrowserTab, stage: Stage, split: Int) -> Stage {
  var far = "", near = "", arrows = ""
  for place, letter in stage.position.word.bytes {
    is_near = (split >> place) & 1 == 1
    if is_near { near.push(letter) } else { far.push(letter) }
    arrows.push(if is_near { 'v' } else { '^' })
  }

  part(tab, arrows)
  Stage { ..stage, pavements: stage.pavements + [(far, near)], is_parted: true }
}

// Most words don't split, so this looks among the first few choices for one that does.
fn run_back_on(tab: BrowserTab, stage: Stage, choices: [Position], words: Set<Text>) -> Stage {
  splitting =
    choices[..min(6, choices.size)].first_where(it => not splits(it.word, words).is_empty())
  word = (splitting else choices[0]).word
  position = choices.filter(it => it.word == word).max_by(it => it.ball) else panic("it's a choice")
  type_word(tab, word)
  has_car_to_come = not position.is_goal() and stage.pavements.size < stage.dusk
  expect advice(tab).contains("won't split") == (has_car_to_come and splitting is none)
  tab.press("enter")
  Stage { ..stage, position, is_parted: false }
}

test "the page follows the model through moves, take-backs and reloads" {
  set_time_limit(120s)
  tie = Fixture.all[each(0..Fixture.all.size)]
  is_in_winter = tie.par <= 3 and each(false, true)
  words = listed(:generous)
  var dice = random.new(u64(Int(tie)))
  kick_off = Position { word: tie.kick_off(), ball: 0 }
  var stages: List<Stage> = [Stage { dusk: dusk_after(is_in_winter), position: kick_off }]
  tab = open_after("")
  choose(tab, tie.kick_off())
  if is_in_winter { tab.click("Winter evening") }
  for _ in 0..20 {
    stage = copy stages[stages.size - 1]
    ways = splits(stage.position.word, words)
    var choices = stage.position.next(words)
    dice.shuffle(edit choices)
    is_over = stage.position.is_goal() or stage.pavements.size == stage.dusk
    roll = dice.below(12)
    if roll == 0 {
      tab.reload()
    } else if roll > 1 and stage.is_parted and not choices.is_empty() {
      stages.push(run_back_on(tab, stage, choices, words))
    } else if roll > 1 and not stage.is_parted and not is_over and not ways.is_empty() {
      stages.push(let_a_car_through(tab, stage, ways[dice.below(ways.size)]))
    } else if stages.size > 1 {
      tab.click("Take back")
      _ = stages.pop()
    }

    expect_shown(tab, stages[stages.size - 1], words)
  }
}

test "every match's solution wins on par when it's typed, and the win outlasts a reload" {
  tie = Fixture.all[each(0..Fixture.all.size)]
  won = played("{tie.kick_off()} {solution(tie)}")
  tab = open_after("")
  choose(tab, tie.kick_off())
  for car, sides in won.partings {
    part(tab, sides.map(side => if side == :far { "^" } else { "v" }).join(""))
    type_word(tab, won.teams[car + 1].word())
    tab.press("enter")
  }

  tab.reload()
  expect heading(tab) == "Goal! You won in {tie.par} cars, on par"
  tab.click("Matches")
  expect tab.texts(css(".tie.won strong")) == [tie.kick_off()]
}
