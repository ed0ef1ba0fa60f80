// What Nan, who has seen it all from her window, would do next.
import ../rules/coach { is_a_win, quickest_win }
import ../rules/game { Game, Move }
import ../rules/parting { Side, word_on }
import ../rules/team { Team }

const no_break_space = "\u{a0}"

pub type Hint = part(List<Side>) | run_on(Team, is_everyday: Bool) | go_back(Game)

// Some legal moves would carry the match on to a goal.
spec fn can_be_won(game: Game) -> Bool {
  any won: Game { game.leads_to(won) and won.team().has_scored() }
}

// The move is legal, and is the next one in some match that ends in a goal before this one's dusk.
spec fn keeps_a_goal_on(game: Game, move: Move) -> Bool {
  game.is_legal(move) and any won: Game {
    game.leads_to(won)
      and won.team().has_scored()
      and won.cars_passed() <= (if game.evening == :winter { 4 } else { 6 })
      and won.moves().get(game.moves().size) == move
  }
}

spec fn is_sound(hint: Hint, game: Game) -> Bool {
  match hint {
    :part(sides) => keeps_a_goal_on(game, :part(sides))
    :run_on(team, _) => keeps_a_goal_on(game, :run_on(team.row))
    :go_back(earlier) => earlier.leads_to(game)
      and (game.cars_passed() == 0 or earlier != game)
      and (earlier.cars_passed() == 0 or can_be_won(earlier))
  }
}

// She would rather take longer with everyday words than be quick with rare ones.
fn way_forward(game: Game) -> Hint? {
  claim if result is some(hint) { hint is not :go_back(_) and is_sound(hint, game) }
  claim (result is none) == (game.phase() == :won or not can_be_won(game))

  prove every won: Game {
    if game.leads_to(won) and won.team().has_scored() { is_a_win(game, won, :generous) }
  }

  everyday = quickest_win(game, :everyday)
  is_everyday = everyday is not none
  won = everyday else try quickest_win(game, :generous)
  match game.phase() {
    :parting => :part(won.partings[game.partings.size])
    :running_on => :run_on(won.teams[game.teams.size], is_everyday)
    :won | :dusk => none
  }
}

pub fn hint_for(game: Game) -> Hint {
  claim is_sound(result, game)

  // The page doesn't ask her after a goal.
  claim if game.phase() != :won { (result is :go_back(_)) == not can_be_won(game) }

  if way_forward(game) is some(hint) { return hint }
  var earlier = game
  loop {
    earlier.take_back()
    if earlier.cars_passed() == 0 or quickest_win(earlier, :everyday) is not none {
      return :go_back(earlier)
    }
  }
}

// This points the way, and stops short of the whole answer.
pub fn Hint.clue(self, team: Team) -> Text {
  match self {
    :part(sides) =>
      "I can see {word_on(team.row, sides, :far)} from here, love. Look at who's left."
    :run_on(next, true) => "{swap(team, next)}, and try {outline(next)}."
    :run_on(next, false) =>
      "You'll need a rare word before you're done. {swap(team, next)}, and try {outline(next)}."
    :go_back(game) => "There's no goal this way, love. Go back to car {game.teams.size}, when they were {game.team().word()}."
  }
}

fn swap(before: Team, after: Team) -> Text {
  (off, on) = before.substitution(after) else return "Keep the same team"
  "Swap {off.shirt()} for {on.shirt()}"
}

// The word's first letter, and the letter with the ball.
fn outline(team: Team) -> Text {
  List
    .filled_by(team.row.size, i => if i == 0 or i == team.ball { team.row[i].shirt() } else { "_" })
    .join(no_break_space)
}
