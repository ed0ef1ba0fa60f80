// All that's kept between visits. A match is saved as its moves, and the rules judge them again
// when it's opened.
import json { Json }
import ./fixtures { Cup, Fixture }
import ./game { Game, Move, a_match_is_rebuilt_from_its_moves, cars_before_dusk, replay }
import ./team { Team }

// `best` is the fewest cars that the match has ever been won in.
pub data Record { moves: List<Move> = [], best: Int? = none }
Record is Json

// Fixtures are saved by name, so that dropping one doesn't make a season unreadable.
pub data Season { latest: Text = "", records: Map<Text, Record> = Map() }
Season is Json

pub fn Season.latest_fixture(self) -> Fixture { Fixture.from_name(@latest) else Fixture.all[0] }

pub fn Season.game(self, fixture: Fixture) -> Game {
  replay(fixture.kick_off(), @records.get(fixture.name)?.moves else [])
}

// A saved move stops counting if its word leaves the list.
pub fn Season.has_refused_move(self, fixture: Fixture) -> Bool {
  claim result == (@records.get(fixture.name) is some(it) and it.moves != @game(fixture).moves())

  record = @records.get(fixture.name) else return false
  @game(fixture).moves().size < record.moves.size
}

// Keeps just the moves that can still be replayed.
pub fn Season.drop_refused_moves(edit self, fixture: Fixture) {
  claim if (old @records).has(fixture.name) {
    @records.get(fixture.name)?.moves == (old self).game(fixture).moves()
  }

  // It never costs a win, or touches another match.
  claim every other: Fixture { @best(other) == (old self).best(other) }
  claim every name: Text {
    name == fixture.name or @records.get(name) == (old @records).get(name)
  }

  kept = @game(fixture).moves()
  if edit @records.get(fixture.name) is some(record) { record.moves = kept }
}

// A save can be edited by hand, so it may have any number here.
pub fn Season.best(self, fixture: Fixture) -> Int? {
  claim if result is some(cars) { 0 <= cars <= cars_before_dusk }

  cars = try @records.get(fixture.name)?.best
  if 0 <= cars <= cars_before_dusk { cars } else { none }
}

pub fn Season.has_won(self, cup: Cup) -> Bool {
  Fixture.all.all(fixture => fixture.cup != cup or @best(fixture) is not none)
}

// The next match that hasn't been won, going round to the start of the list if need be.
pub fn Season.next_to_win(self, after: Fixture) -> Fixture? {
  unwon = Fixture.all.filter(fixture => @best(fixture) is none)
  unwon.min_by(fixture => (Int(fixture) - Int(after) - 1).floor_mod(Fixture.all.size))
}

// Records a match that has changed from `seen`. Returns false if the season has some other match
// by now, so that nobody's moves are replaced by a tab that hasn't seen them.
pub fn Season.update(edit self, fixture: Fixture, seen: Game, game: Game) -> Bool {
  claim result == ((old self).game(fixture) == seen)
  claim identical(self, if result { recorded(old self, fixture, game) } else { old self })

  if @game(fixture) != seen { return false }
  @record(fixture, game)
  true
}

fn Season.record(edit self, fixture: Fixture, game: Game) {
  spec is_goal = game.team().ball == game.team().row.size - 1
  spec cars = game.partings.size
  claim @latest_fixture() == fixture
  claim @records.get(fixture.name)?.moves == game.moves()

  // A goal always makes a win, and nothing else does.
  claim if is_goal {
    @best(fixture) == min(cars, (old self).best(fixture) else cars)
  }

  claim if not is_goal { @best(fixture) == (old self).best(fixture) }

  // Every other match keeps its moves and its result.
  claim every name: Text {
    name == fixture.name or @records.get(name) == (old @records).get(name)
  }

  // A win is never forgotten, or replaced by a slower one.
  claim every other: Fixture {
    if (old self).best(other) is some(before) { @best(other) is some(after) and after <= before }
  }

  best = @best(fixture)
  @latest = fixture.name
  edit record = @records.get_or_insert(fixture.name, Record {})
  record.moves = game.moves()
  if game.phase() == :won {
    record.best = min(game.cars_passed(), best else game.cars_passed())
  }
}

pub proof fn a_match_comes_back_as_it_was_left(season: Season, fixture: Fixture, game: Game) {
  require game.teams[0] == Team(fixture.kick_off())
  claim if recorded_and_reopened(season, fixture, game) returns again { again == game }

  a_match_is_rebuilt_from_its_moves(game, fixture.kick_off())
}

fn recorded(take season: Season, fixture: Fixture, game: Game) -> Season {
  season.record(fixture, game)
  season
}

fn recorded_and_reopened(season: Season, fixture: Fixture, game: Game) -> Game {
  saved = recorded(season, fixture, game)
  saved.game(saved.latest_fixture())
}
