// Plays matches that are written out as words, as in "HEART HE+ART OTHER OR+THE EARTH", and
// matches that wander wherever the model allows.
import random
import time { Date }
import ./fixtures { Fixture }
import ./game { Evening, Game, Move }
import ./lineup { cast }
import ./model { Position, dusk_after, fewest_cars, splits }
import ./parting { Side, partings, word_on }
import ./season { Record, Season }

// In 2027, when the 11th is a Monday.
pub fn january(day: Int) -> Date { Date { year: 2027, month: 1, day } }

pub fn sides_for(game: Game, sign: Str) -> List<Side> {
  row = game.team().row
  found = partings(row, :generous).first_where(sides => {
    "{word_on(row, sides, :far)}+{word_on(row, sides, :near)}" == sign
  })

  found else panic("{game.team().word()} doesn't part into {sign}")
}

// The ball goes as far forward as it may.
pub fn run_on_as(edit game: Game, word: Str) -> Bool {
  for ball in reverse 0..word.size {
    if game.run_on(cast(game.team(), word, ball)) { return true }
  }

  false
}

pub fn played(script: Str, evening: Evening = :usual) -> Game {
  steps = script.words().list()
  var game = Game(steps[0], evening: evening)
  for step in steps[1..] {
    if step.has('+') {
      expect game.part(sides_for(game, step))
    } else {
      expect run_on_as(edit game, step)
    }
  }

  game
}

// Turns a move backwards. In the matches that the tests spoil, it then spells no word.
pub fn spoil(edit move: Move) {
  match edit move {
    :part(sides) => sides.reverse()
    :run_on(row) => row.reverse()
  }
}

// A season in which each of these has been won in five cars.
pub fn having_won(fixtures: [Fixture]) -> Season {
  Season { records: Map.of(fixtures, fixture => (Text(fixture.name), Record { best: 5 })) }
}

pub fn position_of(game: Game) -> Position {
  Position { word: game.team().word(), ball: game.team().ball }
}

// The model's answer, for a match at any stage.
pub fn fewest_cars_for(game: Game, words: Set<Text>) -> Int? {
  here = position_of(game)
  starts: List<Position> = if game.phase() == :running_on { here.next(words) } else { [here] }
  fewest_cars(starts, game.cars_passed(), dusk_after(game.evening == :winter), words)
}

pub fn sides_of(split: Int, children: Int) -> List<Side> {
  List.filled_by(children, place => if (split >> place) & 1 == 1 { :near } else { :far })
}

// A match after each of its moves, which are drawn from the model's and have to be accepted. Most
// words don't split, so it prefers those that do, or few matches would get as far as dusk.
pub fn wander(
  fixture: Fixture,
  seed: u64,
  words: Set<Text>,
  evening: Evening = :usual,
) -> List<Game> {
  var dice = random.new(seed), game = Game(fixture.kick_off(), evening: evening)
  var stages: List<Game> = [game]
  while game.phase() == :parting {
    here = position_of(game)
    ways = splits(here.word, words)
    if ways.is_empty() { break }
    expect game.play(:part(sides_of(ways[dice.below(ways.size)], here.word.size)))
    stages.push(game)

    var choices = here.next(words)
    dice.shuffle(edit choices)
    any_choice = choices.first() else break
    splitting = choices.first_where(choice => not splits(choice.word, words).is_empty())
    next = if dice.below(8) == 0 { any_choice } else { splitting else any_choice }
    expect game.play(:run_on(cast(game.team(), next.word, next.ball)))
    expect position_of(game) == next
    stages.push(game)
  }

  stages
}
