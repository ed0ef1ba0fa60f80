import ./fixtures { Fixture }
import ./helpers { fewest_cars_for, played, position_of, run_on_as, sides_for, sides_of, wander }
import ./lineup { cast }
import ./model { Position, dusk_after, is_split, listed }

const five_cars = "HEART HE+ART OTHER OR+THE THERE THE+RE OTHER OR+THE THERE THE+RE OTHER"

expect Game("HEART").phase() == :parting
expect played("HEART HE+ART").phase() == :running_on
expect played("HEART HE+ART OTHER").phase() == :parting
expect played("HEART HE+ART OTHER OR+THE EARTH").phase() == :won

test "the team runs on once more after the last car, and that settles it" {
  expect played("{five_cars} OR+THE EARTH").phase() == :won
  var game = played("{five_cars} OR+THE HEART")
  expect game.phase() == :dusk
  expect not game.part(sides_for(game, "HE+ART"))
}

test "on a winter evening the fourth car is the last" {
  four_cars = "HEART HE+ART OTHER OR+THE THERE THE+RE OTHER OR+THE"
  expect played("{four_cars} EARTH", evening: :winter).phase() == :won
  game = played("{four_cars} THERE", evening: :winter)
  expect game.phase() == :dusk and not game.allows(:part(sides_for(game, "THE+RE")))
  expect replay("HEART", :winter, played(five_cars).moves()) == game
}

test "the evening can only be changed while no move stands" {
  var game = Game("HEART")
  expect game.choose_evening(:winter, 2) and game.part(sides_for(game, "HE+ART"))
  expect not game.choose_evening(:usual, 2) and game.evening == :winter
  game.take_back()
  expect game.evening == :winter
  expect game.choose_evening(:usual, 2) and game == Game("HEART")
}

test "winter is only for a match that the model can win before the fourth car" {
  everyday = listed(:everyday)
  for fixture in Fixture.all {
    var game = Game(fixture.kick_off())
    cars = fewest_cars_for(Game(fixture.kick_off(), evening: :winter), everyday)
    expect game.choose_evening(:winter, fixture.par) == (cars is some(0..=3))
  }
}

test "a team can't run on without parting, or part twice" {
  var game = Game("HEART")
  expect not run_on_as(edit game, "OTHER")
  sides = sides_for(game, "HE+ART")
  expect game.part(sides)
  expect not game.part(sides)
}

test "moves are taken back one at a time, from a goal to the kick-off" {
  steps = "HEART HE+ART OTHER OR+THE EARTH".words().list().map(step => Text(step))
  var game = played(steps.join(" "))
  for kept in [4, 3, 2, 1, 1] {
    game.take_back()
    expect game == played(steps[..kept].join(" "))
  }
}

test "a match is rebuilt from its moves" {
  game = played(each("HEART", "HEART HE+ART", five_cars))
  expect replay("HEART", :usual, game.moves()) == game
}

test "a replay stops at a move that's refused" {
  moves = played("HEART HE+ART OTHER OR+THE EARTH").moves()
  expect replay("HEART", :usual, [moves[0], moves[3], moves[1]]) == played("HEART HE+ART")
}

test "a match allows just the moves that the model does" (fixture: Fixture, seed: u64) {
  evening = each(Evening.usual, Evening.winter)
  words = listed(:generous)
  for turn, game in wander(fixture, seed, words, evening: evening) {
    here = position_of(game)
    is_parting_next =
      turn % 2 == 0 and turn < 2 * dusk_after(evening == :winter) and not here.is_goal()
    for split in 0..(1 << here.word.size) {
      expect game.allows(:part(sides_of(split, here.word.size)))
        == (is_parting_next and is_split(here.word, split, words))
    }

    if turn % 2 == 0 { continue }
    var allowed = List<Position>()
    for word in words {
      if word.size != here.word.size { continue }
      for ball, letter in word.bytes {
        if letter == here.word[here.ball] and game.allows(:run_on(cast(game.team(), word, ball))) {
          allowed.push(Position { word, ball })
        }
      }
    }

    expect allowed == here.next(words)
  }
}
