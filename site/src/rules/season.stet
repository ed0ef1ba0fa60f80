// All that's kept between visits. A match is saved as its moves, and the rules judge them again
// when it's opened.
import json { Json }
import time { Date }
import ./days { word_of_the_day }
import ./fixtures { Cup, Fixture }
import ./game { Evening, Game, Move, a_match_is_rebuilt_from_its_moves, replay }
import ./kick_off { Refusal, par_of }
import ./occasion { Billing, Occasion }
import ./streak
import ./team { Team }

pub const first_match = Season {}.bill(:cup(Fixture.all[0]))

// `best` is the fewest cars that the match has ever been won in. A day has the `word` that it was
// played with, so that it keeps it if the list changes.
pub data Record {
  moves: List<Move> = [],
  best: Int? = none,
  word: Text? = none,
  evening: Evening = :usual,
}

Record is Json

// Matches are saved by their keys, so that dropping one doesn't make a season unreadable.
pub data Season {
  latest: Text = "",
  records: Map<Text, Record> = Map(),
  // Each friendly that has ever had a move played, most recently played first.
  friendlies: List<Text> = [],
  // The days that count towards a streak.
  won_on_the_day: List<Date> = [],
}

Season is Json

pub fn Season.latest_occasion(self) -> Occasion {
  Occasion.from_key(@latest) else first_match.occasion
}

// The word that the match kicks off with.
pub fn Season.word(self, occasion: Occasion) -> Text {
  match occasion {
    :cup(fixture) => fixture.kick_off()
    :day(date) => @records.get(occasion.key())?.word else word_of_the_day(date)
    :friendly(word) => word
  }
}

// Every match is opened through this, so none that can't be won in time is ever played.
pub fn Season.bill(self, occasion: Occasion) -> Billing fails Refusal {
  claim if succeeds {
    result.occasion == occasion and result.word == @word(occasion)
  }

  claim if occasion is not :cup(_) {
    if par_of(@word(occasion)) returns par { succeeds and result.par == par } else { fails }
  }

  word = @word(occasion)
  Billing {
    occasion,
    word,
    par: if occasion is :cup(fixture) { fixture.par } else { par_of(word) },
  }
}

pub fn Season.game(self, occasion: Occasion) -> Game {
  record = @records.get(occasion.key()) else return Game(@word(occasion))
  replay(@word(occasion), record.evening, record.moves)
}

// A saved move stops counting if its word leaves the list.
fn Season.has_refused_move(self, occasion: Occasion) -> Bool {
  claim result == (@records.get(occasion.key()) is some(it) and it.moves != @game(occasion).moves())

  record = @records.get(occasion.key()) else return false
  @game(occasion).moves().size < record.moves.size
}

// A change to the word list can raise a par, until the saved evening has no time for it.
fn Season.is_evening_too_short(self, billing: Billing) -> Bool {
  @records.get(billing.occasion.key()) is some(record)
    and not record.evening.has_time_for(billing.par)
}

// Whether this word list can follow the match just as it's saved.
pub fn Season.fits_the_word_list(self, billing: Billing) -> Bool {
  not @has_refused_move(billing.occasion) and not @is_evening_too_short(billing)
}

pub data Losses { winter: Bool = false, moves: Bool = false }

// Cuts a match back to what this word list can follow, if it's still the record that the page
// `loaded`. Any other has been saved since, by a tab whose list may be the newer one.
pub fn Season.mend(edit self, billing: Billing, loaded: Record?) -> Losses {
  spec key = billing.occasion.key()
  spec is_as_loaded = (old @records).get(key) == loaded
  claim is_as_loaded or identical(self, old self)
  claim (result.winter or result.moves)
    == (is_as_loaded and not (old self).fits_the_word_list(billing))

  // Nothing is lost without being reported.
  claim result.moves or @records.get(key)?.moves == (old @records).get(key)?.moves
  claim result.winter or @records.get(key)?.evening == (old @records).get(key)?.evening

  // Winter gives way to the usual evening, and just the moves that can still be replayed are kept.
  claim if result.winter { @records.get(key)?.evening == :usual }
  claim if result.moves {
    @records.get(key) is some(mended)
      and (old @records).get(key) is some(before)
      and mended.moves
        == replay((old self).word(billing.occasion), mended.evening, before.moves).moves()
  }

  // It never costs a win or a streak, or touches another match.
  claim @won_on_the_day == old @won_on_the_day
  claim every other: Occasion { @best(other) == (old self).best(other) }
  claim every name: Text {
    name == key or @records.get(name) == (old @records).get(name)
  }

  occasion = billing.occasion
  if @records.get(occasion.key()) != loaded { return Losses {} }
  winter = @is_evening_too_short(billing)
  if winter and edit @records.get(occasion.key()) is some(record) { record.evening = :usual }
  moves = @has_refused_move(occasion)
  if moves {
    kept = @game(occasion).moves()
    if edit @records.get(occasion.key()) is some(record) { record.moves = kept }
  }

  Losses { winter, moves }
}

// A save can be edited by hand, so it may have any number here.
pub fn Season.best(self, occasion: Occasion) -> Int? {
  claim if result is some(cars) { 0 <= cars <= Evening.usual.cars }

  cars = try @records.get(occasion.key())?.best
  if 0 <= cars <= Evening.usual.cars { cars } else { none }
}

// The streak today, and the longest so far.
pub fn Season.streaks(self, today: Date) -> (Int, Int) {
  won = Set.of(@won_on_the_day.map(day => Int(day.day_number())))
  (streak.current(won, today.day_number()), streak.longest(won))
}

pub fn Season.has_won(self, cup: Cup) -> Bool {
  Fixture.all.all(fixture => fixture.cup != cup or @best(:cup(fixture)) is not none)
}

// The next match that hasn't been won, going round to the start of the list if need be.
pub fn Season.next_to_win(self, after: Fixture) -> Fixture? {
  unwon = Fixture.all.filter(fixture => @best(:cup(fixture)) is none)
  unwon.min_by(fixture => (Int(fixture) - Int(after) - 1).floor_mod(Fixture.all.size))
}

// Records a match that has changed from `seen`. Returns false if the season has some other match
// by now, or has a move in it that this word list refuses. So nobody's moves are replaced by a tab
// that hasn't seen them.
pub fn Season.update(edit self, occasion: Occasion, seen: Game, game: Game, today: Date) -> Bool {
  claim result == ((old self).game(occasion) == seen and not (old self).has_refused_move(occasion))
  claim identical(self, if result { recorded(old self, occasion, game, today) } else { old self })

  // No saved move is ever replaced unseen, even one that this word list refuses.
  claim if result and (old @records).get(occasion.key()) is some(record) {
    record.moves == seen.moves()
  }

  if @game(occasion) != seen or @has_refused_move(occasion) { return false }
  @record(occasion, game, today)
  true
}

fn Season.record(edit self, occasion: Occasion, game: Game, today: Date) {
  spec is_goal = game.team().ball == game.team().row.size - 1
  spec cars = game.partings.size
  claim @latest_occasion() == occasion
  claim @records.get(occasion.key())?.moves == game.moves()
  claim @records.get(occasion.key())?.evening == game.evening

  // A goal always makes a win, and nothing else does.
  claim if is_goal {
    @best(occasion) == min(cars, (old self).best(occasion) else cars)
  }

  claim if not is_goal { @best(occasion) == (old self).best(occasion) }

  // Every other match keeps its moves, its evening and its result, since no two share a key.
  claim every name: Text {
    name == occasion.key() or @records.get(name) == (old @records).get(name)
  }

  // A day counts once it's won on its own date, and nothing else makes it count or stop counting.
  claim every day: Date {
    @won_on_the_day.has(day)
      == ((old @won_on_the_day).has(day) or (is_goal and occasion == :day(day) and day == today))
  }

  // A day's word is saved with its moves.
  claim if occasion is :day(_) {
    @records.get(occasion.key())?.word == (old self).word(occasion)
  }

  // A win is never forgotten, or replaced by a slower one.
  claim every other: Occasion {
    if (old self).best(other) is some(before) { @best(other) is some(after) and after <= before }
  }

  if occasion is :friendly(word) and game.moves().size > @game(occasion).moves().size {
    @friendlies.retain(other => other != word)
    @friendlies.insert(0, word)
  }

  if game.phase() == :won and occasion == :day(today) and not @won_on_the_day.has(today) {
    @won_on_the_day.push(today)
  }

  (best, kick_off) = (@best(occasion), @word(occasion))
  @latest = occasion.key()
  edit record = @records.get_or_insert(occasion.key(), Record {})
  record.moves = game.moves()
  record.evening = game.evening
  if occasion is :day(_) { record.word = kick_off }
  if game.phase() == :won {
    record.best = min(game.cars_passed(), best else game.cars_passed())
  }
}

pub proof fn a_match_comes_back_as_it_was_left(
  season: Season,
  occasion: Occasion,
  game: Game,
  today: Date,
) {
  require game.teams[0] == Team(season.word(occasion))
  claim if recorded_and_reopened(season, occasion, game, today) returns again { again == game }

  a_match_is_rebuilt_from_its_moves(game, season.word(occasion))
}

fn recorded(take season: Season, occasion: Occasion, game: Game, today: Date) -> Season {
  season.record(occasion, game, today)
  season
}

fn recorded_and_reopened(season: Season, occasion: Occasion, game: Game, today: Date) -> Game {
  saved = recorded(season, occasion, game, today)
  saved.game(saved.latest_occasion())
}
