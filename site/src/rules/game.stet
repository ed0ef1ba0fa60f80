// A match, from kick-off to a goal or to dusk.
import json { Json }
import ./lineup { can_follow, line_up }
import ./parting { Side, is_parting, word_on }
import ./team { Child, Team }

part proofs/game

// `cars` is how many come before dusk.
pub table Evening | cars: Int {
  usual           | 6
  winter          | 4
}

Evening is Json

// Every match can be won with everyday words before its last car, however short the evening is.
pub fn Evening.has_time_for(self, par: Int) -> Bool { par < @cars }

pub type Phase = parting | running_on | won | dusk

pub type Move = part(List<Side>) | run_on(List<Child>)
Move is Json

// `teams` has the kick-off and then each team that ran on. `partings[i]` is how `teams[i]` parted.
pub type Game {
  pub readonly evening: Evening,
  pub readonly teams: List<Team>,
  pub readonly partings: List<List<Side>>,
}
  // The ball starts at the front.
  claim @teams.size >= 1 and @teams[0].ball == 0
  // The team runs on once for each car, and no car comes after dusk.
  claim @teams.size - 1 <= @partings.size <= @teams.size
  claim @partings.size <= if @evening == :winter { 4 } else { 6 }
  // Every car was let through by two words, and none comes after a goal.
  claim every i in 0..@partings.size {
    is_parting(@teams[i].row, @partings[i]) and not @teams[i].has_scored()
  }
  // No child stands in two places.
  claim every team in @teams { team.row.all_distinct(child => child) }
  // Every new word was a fair one.
  claim every i in 1..@teams.size { can_follow(@teams[i - 1], @teams[i]) }
  // Whatever the moves, nobody takes the ball from its child, and it never gets ahead of the cars.
  claim every i in 0..@teams.size {
    @teams[i].carrier() == @teams[0].row[0] and @teams[i].ball <= 2 * i
  }

pub fn Game.new(word: Str, evening: Evening = :usual) -> Game {
  claim result.evening == evening and result.teams == [Team(word)] and result.partings.is_empty()

  Game { evening, teams: [Team(word)], partings: [] }
}

pub fn Game.team(self) -> read Team { @teams[@teams.size - 1] }

pub fn Game.cars_passed(self) -> Int { @partings.size }

pub fn Game.cars_to_come(self) -> Int { @evening.cars - @cars_passed() }

pub fn Game.phase(self) -> Phase {
  claim (result == :running_on) == (@partings.size == @teams.size)
  claim (result == :won) == (@team().ball == @team().row.size - 1)
  spec last_team = if @evening == :winter { 5 } else { 7 }
  claim (result == :dusk) == (@teams.size == last_team and not @team().has_scored())

  if @partings.size == @teams.size { return :running_on }
  if @team().has_scored() { return :won }
  if @cars_to_come() == 0 { :dusk } else { :parting }
}

// Returns false if a move stands, or if the evening is too short for the match's par.
pub fn Game.choose_evening(edit self, evening: Evening, par: Int) -> Bool {
  claim result == (old @moves().is_empty() and par <= if evening == :winter { 3 } else { 5 })
  claim @evening == if result { evening } else { old @evening }
  claim @teams == old @teams and @partings == old @partings

  if @cars_passed() > 0 or not evening.has_time_for(par) { return false }
  @evening = evening
  true
}

// What one pavement spelled while a car went by, counting the cars from 0.
pub fn Game.word_on(self, car: Int, side: Side) -> Text {
  word_on(@teams[car].row, @partings[car], side)
}

// Returns false if the move is refused.
pub fn Game.part(edit self, sides: [Side]) -> Bool {
  claim result == old (@phase() == :parting and is_parting(@team().row, sides))
  claim @evening == old @evening and @teams == old @teams
  claim @partings == if result { old @partings + [sides] } else { old @partings }

  if @phase() != :parting or not is_parting(@team().row, sides) { return false }
  @partings.push(sides)
  true
}

// Returns false if the move is refused.
pub fn Game.run_on(edit self, row: [Child]) -> Bool {
  spec is_fair = any ball in 0..row.size { can_follow(old @team(), Team { row, ball }) }
  claim result == (old @phase() == :running_on and is_fair)
  claim @evening == old @evening and @partings == old @partings
  claim if result { @teams == old @teams + [@team()] and @team().row == row }
  claim if not result { @teams == old @teams }

  if @phase() != :running_on { return false }
  team = line_up(@team(), row) catch _ { return false }
  @teams.push(team)
  true
}

// It's this kind of move's turn, and the move keeps the rules.
pub spec fn Game.is_legal(self, move: Move) -> Bool {
  match move {
    :part(sides) => @phase() == :parting and is_parting(@team().row, sides)
    :run_on(row) => @phase() == :running_on
      and any ball in 0..row.size { can_follow(@team(), Team { row, ball }) }
  }
}

// This is the match before, with that move added and nothing else changed.
pub spec fn Game.is_after(self, before: Game, move: Move) -> Bool {
  @evening == before.evening and match move {
    :part(sides) => @teams == before.teams and @partings == before.partings + [sides]
    :run_on(row) =>
      @teams == before.teams + [@team()] and @team().row == row and @partings == before.partings
  }
}

// Returns false if the move is refused.
pub fn Game.play(edit self, move: Move) -> Bool {
  claim result == (old self).is_legal(move)
  claim if result { @is_after(old self, move) } else { identical(self, old self) }

  match move {
    :part(sides) => @part(sides)
    :run_on(row) => @run_on(row)
  }
}

pub fn Game.allows(self, move: Move) -> Bool {
  claim result == @is_legal(move)

  var trial = copy self
  trial.play(move)
}

// The later match is this one, with none or more moves added.
pub spec fn Game.leads_to(self, later: Game) -> Bool {
  @evening == later.evening
    and @teams.is_prefix_of(later.teams)
    and @partings.is_prefix_of(later.partings)
}

// The same moves score on any evening that has enough cars for them.
pub proof fn a_goal_fits_any_evening(word: Str, won: Game, evening: Evening) {
  require Game(word).leads_to(won) and won.team().has_scored() and won.cars_passed() <= evening.cars
  claim any other: Game {
    Game(word, evening: evening).leads_to(other)
      and other.teams == won.teams
      and other.partings == won.partings
  }

  prove Game(word, evening: evening).leads_to(Game { ..won, evening })
}

// Undoes the latest move, if there is one.
pub fn Game.take_back(edit self) {
  spec was_parted = old @phase() == :running_on
  claim @evening == old @evening
  claim @partings == old (if was_parted { @partings[..@partings.size - 1] } else { @partings[..] })
  claim @teams == old (if was_parted { @teams[..] } else { @teams[..max(1, @teams.size - 1)] })

  if @partings.size == @teams.size {
    _ = @partings.pop()
  } else if @teams.size > 1 {
    _ = @teams.pop()
  }
}

pub proof fn any_move_can_be_taken_back(before: Game, move: Move) {
  claim if played_and_taken_back(before, move) returns after { after == before }
}

fn played_and_taken_back(take game: Game, move: Move) -> Game {
  if game.play(move) { game.take_back() }
  game
}

pub fn Game.moves(self) -> List<Move> {
  claim result.size == @partings.size + @teams.size - 1
  claim every car, sides in @partings { result[2 * car] == :part(sides) }
  claim every car in 1..@teams.size { result[2 * car - 1] == :run_on(@teams[car].row) }

  var moves = List<Move>()
  for car, sides in @partings {
    invariant moves.size == car + min(car, @teams.size - 1)

    moves.push(:part(sides))
    if @teams.get(car + 1) is some(team) { moves.push(:run_on(team.row)) }
  }

  moves
}

// Plays the moves from kick-off, as far as the rules allow them.
pub fn replay(word: Str, evening: Evening, moves: [Move]) -> Game {
  claim result.evening == evening
  claim result.teams[0] == Team(word) and result.moves().is_prefix_of(moves)
  claim if moves.get(result.moves().size) is some(refused) { not result.is_legal(refused) }

  var game = Game(word, evening: evening)
  for played, move in moves {
    invariant game.evening == evening
      and game.teams[0] == Team(word)
      and game.moves() == moves[..played]

    if not game.play(move) { break }
  }

  game
}

pub proof fn a_match_is_rebuilt_from_its_moves(game: Game, word: Str) {
  require game.teams[0] == Team(word)
  claim if replay(word, game.evening, game.moves()) returns again { again == game }

  if replay(word, game.evening, game.moves()) returns again {
    a_replay_goes_all_the_way(game, again)
  }
}
