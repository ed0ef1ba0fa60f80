import ../rules/fixtures { Fixture }
import ../rules/helpers { played }

fn clue_after(script: Str) -> Text {
  game = played(script)
  hint_for(game).clue(game.team()).replace(no_break_space, " ")
}

expect clue_after("HEART") == "I can see HER from here, love. Look at who's left."
expect clue_after("HEART HE+ART") == "Swap A for O, and try O _ H _ _."
expect clue_after("FRIEND FIN+RED").starts_with("You'll need a rare word")
expect clue_after("HEART HE+ART CHART").ends_with("Go back to car 1, when they were HEART.")

test "doing as Nan says wins every match on par" {
  for fixture in Fixture.all {
    var game = Game(fixture.kick_off())
    for _ in 0..2 * fixture.par {
      expect match hint_for(game) {
        :part(sides) => game.part(sides)
        :run_on(team, is_everyday) => is_everyday and game.run_on(team.row)
        :go_back(_) => false
      }
    }

    expect game.phase() == :won
  }
}
