import ./fixtures { Fixture }
import ./game { Evening }
import ./helpers { fewest_cars_for, played, wander }
import ./model { listed }

const four_cars = "HEART HE+ART OTHER OR+THE THERE THE+RE OTHER OR+THE HEART"

fn words_to_win(script: Str, vocabulary: Vocabulary) -> Text? {
  won = try quickest_win(played(script), vocabulary)
  won.teams.map(team => team.word()).join(" ")
}

expect words_to_win("HEART", :everyday) == "HEART OTHER BROTH"
expect words_to_win("HEART HE+ART", :everyday) == "HEART OTHER BROTH"
expect words_to_win("JUMPY", :generous) is none

test "some wins need a rare word" {
  expect words_to_win("FRIEND", :everyday) is none
  expect words_to_win("FRIEND", :generous) == "FRIEND REFINE LIEFER RELIEF"
}

test "a win has to come before dusk" {
  expect quickest_win(played(four_cars), :everyday)?.cars_passed() == 6
  expect words_to_win("{four_cars} HE+ART HEARS", :generous) is none
}

test "the search is as quick as the model, and keeps to its vocabulary" (
  fixture: Fixture,
  seed: u64,
  stage: u8,
  vocabulary: Vocabulary,
) {
  stages = wander(fixture, seed, listed(:generous), evening: each(Evening.usual, Evening.winter))
  game = stages[Int(stage) % stages.size]
  words = listed(vocabulary)
  found = quickest_win(game, vocabulary)
  expect found?.cars_passed() == fewest_cars_for(game, words)
  won = found else return
  for team in won.teams[game.teams.size..] { expect words.has(team.word()) }
  for car in game.cars_passed()..won.cars_passed() {
    expect Side.all.all(side => words.has(won.word_on(car, side)))
  }
}
