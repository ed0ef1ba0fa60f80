import time { Date }
import ../rules/days { word_of_the_day }
import ../rules/fixtures { Fixture }
import ../rules/game { Evening }
import ../rules/helpers { fewest_cars_for, january, played, wander }
import ../rules/kick_off { listed_par }
import ../rules/model { listed }
import ../rules/words { Vocabulary }

fn clue_after(script: Str) -> Text {
  game = played(script)
  hint_for(game).clue(game.team()).replace(no_break_space, " ")
}

expect clue_after("HEART") == "I can see HER from here, love. Look at who's left."
expect clue_after("HEART HE+ART") == "Swap A for O, and try O _ H _ _."

expect clue_after("SHAME SHE+AM SHADE SAD+HE BASED BED+AS")
  == "Keep the same team, and try B _ _ _ S."

expect clue_after("FRIEND FIN+RED").starts_with("You'll need a rare word")
expect clue_after("HEART HE+ART CHART").ends_with("Go back to car 1, when they were HEART.")

fn expect_nan_to_win(take game: Game, cars: Int) {
  for _ in game.moves().size..2 * cars {
    expect match hint_for(game) {
      :part(sides) => game.part(sides)
      :run_on(team, is_everyday) => is_everyday and game.run_on(team.row)
      :go_back(_) => false
    }
  }

  expect game.phase() == :won
}

test "doing as Nan says wins every match on par" {
  for fixture in Fixture.all { expect_nan_to_win(Game(fixture.kick_off()), fixture.par) }
}

test "doing as Nan says wins every winter cup match on par" {
  for fixture in Fixture.all.filter(it => it.par <= 3) {
    expect_nan_to_win(Game(fixture.kick_off(), evening: :winter), fixture.par)
  }
}

test "Nan turns back from a goal that would come too late for a winter evening" {
  script = "HEART HE+ART HEARD HER+AD"
  earlier = played(script, evening: :winter)
  expect hint_for(played("{script} HIRED", evening: :winter)) == :go_back(earlier)
  expect_nan_to_win(earlier, 4)
  expect_nan_to_win(played("{script} HIRED"), 5)
}

test "doing as Nan says wins every day's match for three years on par" {
  set_time_limit(240s)
  length = each(5, 6, 7)
  days = january(11).through(Date { year: 2030, month: 1, day: 11 })
  for word in Set.of(days.map(word_of_the_day).filter(it => it.size == length)) {
    expect_nan_to_win(Game(word), listed_par(word) else panic("{word} can't kick off"))
  }
}

test "Nan only gives up, or warns of a rare word, when the model does" (
  fixture: Fixture,
  seed: u64,
  stage: u8,
  vocabulary: Vocabulary,
) {
  everyday = listed(:everyday)

  // The page doesn't offer winter above par 3.
  evening: Evening = if fixture.par <= 3 { each(Evening.usual, Evening.winter) } else { :usual }
  stages =
    wander(fixture, seed, listed(vocabulary), evening: evening).filter(it => it.phase() != :won)
  now = Int(stage) % stages.size
  game = stages[now]
  hint = hint_for(game)
  expect (hint is :go_back(_)) == (fewest_cars_for(game, listed(:generous)) is none)
  match hint {
    :part(sides) => if fewest_cars_for(game, everyday) is not none {
      expect Side.all.all(side => everyday.has(word_on(game.team().row, sides, side)))
    }
    :run_on(_, is_everyday) => expect is_everyday == (fewest_cars_for(game, everyday) is not none)
    :go_back(earlier) =>
      expect stages[..now].last_where(it => fewest_cars_for(it, everyday) is not none) == earlier
  }
}
