part of coach

// The search keeps one team for each word and place of the ball, and that stands for all its twins.
// Take any win. After each car, the search has a twin of one of its teams, no later than the win
// does, and has yet to reach any that comes after. So it can't run out, or score later.

spec fn is_filed(word: Text, stem: List<Letter>, words_by_stem: WordsByStem) -> Bool {
  words_by_stem.get(stem) is some(words) and words.has(word)
}

spec fn loses_no_word(before: WordsByStem, after: WordsByStem) -> Bool {
  every stem, words in before {
    every word in words { is_filed(word, stem, after) }
  }
}

// Every word that this team could ever spell is filed under each of its stems.
spec fn Search.covers(self, team: Team) -> Bool {
  every word: Text {
    if @vocabulary.has(word) and word.size == team.row.size and word.has(team.carrier().letter) {
      every stem in stems(word) { is_filed(word, stem, @words_by_stem) }
    }
  }
}

spec fn splits(team: Team, vocabulary: Vocabulary) -> Bool {
  any sides: List<Side> { is_parting_in(team.row, sides, vocabulary) }
}

spec fn could_follow(team: Team, next: Team, vocabulary: Vocabulary) -> Bool {
  vocabulary.has(next.word()) and any twin: Team { team.is_twin(twin) and can_follow(twin, next) }
}

// It could run on next, with the ball near enough to the goal for the cars that are left.
spec fn is_worth_trying(game: Game, next: Team, vocabulary: Vocabulary) -> Bool {
  could_follow(game.team(), next, vocabulary)
    and next.row.size - 1 - next.ball <= 2 * (game.evening.cars - game.teams.size)
}

spec fn is_next(game: Game, later: Game) -> Bool {
  game.leads_to(later) and later.teams.size == game.teams.size + 1
}

spec fn are_next(game: Game, games: [Game], games_before: [Game]) -> Bool {
  every i in games_before.size..games.size { is_next(game, games[i]) }
}

spec fn Search.has_reached(self, team: Team) -> Bool { @reached.has((team.word(), team.ball)) }

// It has tried the word with the ball in each of the first few places.
spec fn Search.has_tried(self, game: Game, word: Text, places: Int) -> Bool {
  every next: Team {
    if is_worth_trying(game, next, @vocabulary) and next.word() == word and next.ball < places {
      @has_reached(next)
    }
  }
}

spec fn Search.has_explored(self, game: Game) -> Bool {
  is_clear =
    game.phase() == :running_on or (game.phase() == :parting and splits(game.team(), @vocabulary))
  every next: Team {
    if is_clear and is_worth_trying(game, next, @vocabulary) { @has_reached(next) }
  }
}

// Nothing has been forgotten, and each team that's newly reached has a match among the games.
spec fn Search.has_added(self, games: [Game], before: Search, games_before: [Game]) -> Bool {
  @vocabulary == before.vocabulary
    and identical(@words_by_stem, before.words_by_stem)
    and games_before.is_prefix_of(games)
    and every position in before.reached { @reached.has(position) }
    and every position in @reached {
      before.reached.has(position)
        or any game in games { (game.team().word(), game.team().ball) == position }
    }
}

spec fn Search.is_last_reached(self, won: Game, car: Int) -> Bool {
  every later in 0..won.teams.size { later <= car or not @has_reached(won.teams[later]) }
}

spec fn stands_for(game: Game, won: Game, car: Int) -> Bool {
  game.teams.size - 1 <= car < won.teams.size and game.team().is_twin(won.teams[car])
}

spec fn Search.is_on_track(self, games: [Game], won: Game) -> Bool {
  any car in 0..won.teams.size {
    @is_last_reached(won, car) and any game in games { stands_for(game, won, car) }
  }
}

proof fn the_search_stays_on_track(
  start: Game,
  won: Game,
  before: Search,
  games: [Game],
  after: Search,
  next: [Game],
) {
  require is_a_win(start, won, before.vocabulary) and before.is_on_track(games, won)
  require every game in games {
    start.leads_to(game) and not game.team().has_scored() and after.has_explored(game)
  }

  require every game in games {
    every later in next { later.teams.size == game.teams.size + 1 }
  }

  require after.has_added(next, before, [])
  claim after.is_on_track(next, won)

  cars = range_list(0, won.teams.size)
  if cars.first_where(
    i => before.is_last_reached(won, i) and games.any(it => stands_for(it, won, i))
  ) is some(car) {
    if games.first_where(it => stands_for(it, won, car)) is some(game) {
      the_wins_next_team_is_reached(start, won, car, game, after)
      if won.teams.find_last_where(team => after.has_reached(team)) is some(last) {
        prove last > car and after.is_last_reached(won, last)
        prove any later in next { stands_for(later, won, last) }
      }
    }
  }
}

proof fn the_wins_next_team_is_reached(
  start: Game,
  won: Game,
  car: Int,
  game: Game,
  search: Search,
) {
  require is_a_win(start, won, search.vocabulary) and stands_for(game, won, car)
  require start.leads_to(game) and not game.team().has_scored() and search.has_explored(game)
  claim car + 1 < won.teams.size and search.has_reached(won.teams[car + 1])

  // The win scores in time, so its next team is never cut for being too far back.
  the_goal_is_in_reach(won, car + 1)
  prove is_worth_trying(game, won.teams[car + 1], search.vocabulary)
  if game.phase() != :running_on {
    prove game.phase() == :parting and car >= start.partings.size
    shirts_alone_decide_a_parting(
      won.teams[car].row,
      game.team().row,
      won.partings[car],
      search.vocabulary,
    )
  }
}

proof fn the_goal_is_in_reach(won: Game, car: Int) {
  require won.team().has_scored() and 0 <= car < won.teams.size
  decreases won.teams.size - car
  claim won.teams[car].row.size - 1 - won.teams[car].ball <= 2 * (won.teams.size - 1 - car)

  if car + 1 < won.teams.size { the_goal_is_in_reach(won, car + 1) }
}

proof fn the_next_word_can_be_cast(team: Team, word: Text, ball: Int, vocabulary: Vocabulary) {
  require team.row.all_distinct(child => child)
  claim if cast(team, word, ball) returns row {
    every next: Team {
      if could_follow(team, next, vocabulary) and next.word() == word and next.ball == ball {
        spell(row) == word and can_follow(team, Team { row, ball })
      }
    }
  }

  if cast(team, word, ball) returns row {
    prove every next: Team {
      if could_follow(team, next, vocabulary) and next.word() == word and next.ball == ball {
        spell(row) == word and can_follow(team, Team { row, ball })
      }
    } by {
      prove every twin: Team {
        if team.is_twin(twin) and can_follow(twin, next) {
          spell(row) == word and can_follow(team, Team { row, ball })
        }
      } by {
        a_cast_is_fair_if_any_row_is(team, twin, next)
      }
    }
  }
}

proof fn the_next_word_is_filed(search: Search, team: Team, next: Team) {
  require search.covers(team) and could_follow(team, next, search.vocabulary)
  claim any stem in stems(team.word()) { is_filed(next.word(), stem, search.words_by_stem) }

  prove every twin: Team {
    if team.is_twin(twin) and can_follow(twin, next) {
      any stem in stems(team.word()) { stems(next.word()).has(stem) }
    }
  } by {
    a_fair_word_shares_a_stem(twin, next)
  }
}

// Leaving out any one letter, and sorting the rest, makes a stem.
proof fn is_a_stem(word: Str, place: Int) {
  require 0 <= place < letters_of(word).size
  claim stems(word).has(letters_of(word).without(place).sorted())

  letters = letters_of(word)
  if letters.sorted().find(letters[place]) is some(i) {
    permutation_sorted(
      letters.sorted().without(i),
      letters.without(place).sorted(),
      (a, b) => a < b,
    )
  }
}

// All but one of a row's children are the row without one of them, in some order.
proof fn one_stays_off(row: [Child], kept: [Child]) {
  require kept.size == row.size - 1 and kept.all_distinct(child => child)
  require every child in kept { row.has(child) }
  claim any off in 0..row.size { is_permutation(row.without(off), kept) }

  places = kept.map(child => row.find(child) else 0)
  if every place in 0..row.size { places.has(place) } {
    pigeonhole(range_list(0, row.size), place => place, places)
  }

  if range_list(0, row.size).first_where(place => not places.has(place)) is some(off) {
    pigeonhole(kept, child => child, row.without(off))
    prove is_permutation(row.without(off), kept)
  }
}

proof fn a_fair_word_shares_a_stem(before: Team, after: Team) {
  require can_follow(before, after)
  claim any stem in stems(before.word()) { stems(after.word()).has(stem) }

  on = after.row.find_where(child => not before.row.has(child)) else 0
  kept = after.row.without(on)
  one_stays_off(before.row, kept)
  if range_list(0, before.row.size).first_where(i => is_permutation(before.row.without(i), kept))
      is some(off) {
    ours = letters_of(before.word()).without(off)
    theirs = letters_of(after.word()).without(on)
    permutation_map(before.row.without(off), kept, child => child.letter)
    prove ours == before.row.without(off).map(child => child.letter)
    prove theirs == kept.map(child => child.letter)
    permutation_sorted(ours.sorted(), theirs.sorted(), (a, b) => a < b)
    is_a_stem(before.word(), off)
    is_a_stem(after.word(), on)  // The children who stay on make a stem of both words.
  }
}
