// Plays matches that are written out as words, as in "HEART HE+ART OTHER OR+THE EARTH".
import ./game { Game }
import ./lineup { cast }
import ./parting { Side, partings, word_on }

pub fn sides_for(game: Game, sign: Str) -> List<Side> {
  row = game.team().row
  found = partings(row, :generous).first_where(sides => {
    "{word_on(row, sides, :far)}+{word_on(row, sides, :near)}" == sign
  })

  found else panic("{game.team().word()} doesn't part into {sign}")
}

// The ball goes as far forward as it may.
pub fn run_on_as(edit game: Game, word: Str) -> Bool {
  for ball in reverse 0..word.size {
    if game.run_on(cast(game.team(), word, ball)) { return true }
  }

  false
}

pub fn played(script: Str) -> Game {
  steps = script.words().list()
  var game = Game(steps[0])
  for step in steps[1..] {
    if step.has('+') {
      expect game.part(sides_for(game, step))
    } else {
      expect run_on_as(edit game, step)
    }
  }

  game
}
