import ../rules/fixtures { Fixture }
import ../rules/helpers { fewest_cars_for, played, wander }
import ../rules/model { listed }
import ../rules/words { Vocabulary }

fn clue_after(script: Str) -> Text {
  game = played(script)
  hint_for(game).clue(game.team()).replace(no_break_space, " ")
}

expect clue_after("HEART") == "I can see HER from here, love. Look at who's left."
expect clue_after("HEART HE+ART") == "Swap A for O, and try O _ H _ _."

expect clue_after("SHAME SHE+AM SHADE SAD+HE BASED BED+AS")
  == "Keep the same team, and try B _ _ _ S."

expect clue_after("FRIEND FIN+RED").starts_with("You'll need a rare word")
expect clue_after("HEART HE+ART CHART").ends_with("Go back to car 1, when they were HEART.")

test "doing as Nan says wins every match on par" {
  for fixture in Fixture.all {
    var game = Game(fixture.kick_off())
    for _ in 0..2 * fixture.par {
      expect match hint_for(game) {
        :part(sides) => game.part(sides)
        :run_on(team, is_everyday) => is_everyday and game.run_on(team.row)
        :go_back(_) => false
      }
    }

    expect game.phase() == :won
  }
}

test "Nan only gives up, or warns of a rare word, when the model does" (
  fixture: Fixture,
  seed: u64,
  stage: u8,
  vocabulary: Vocabulary,
) {
  everyday = listed(:everyday)
  stages = wander(fixture, seed, listed(vocabulary)).filter(game => game.phase() != :won)
  now = Int(stage) % stages.size
  game = stages[now]
  hint = hint_for(game)
  expect (hint is :go_back(_)) == (fewest_cars_for(game, listed(:generous)) is none)
  match hint {
    :part(sides) => if fewest_cars_for(game, everyday) is not none {
      expect Side.all.all(side => everyday.has(word_on(game.team().row, sides, side)))
    }
    :run_on(_, is_everyday) => expect is_everyday == (fewest_cars_for(game, everyday) is not none)
    :go_back(earlier) =>
      expect stages[..now].last_where(it => fewest_cars_for(it, everyday) is not none) == earlier
  }
}
