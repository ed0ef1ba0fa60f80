// Looks for the quickest way to a goal. It plays real moves on copies of the match, so whatever it
// finds is within the rules. proofs/coach.stet shows that it never misses one.
import ./game { Game }
import ./lineup { a_cast_is_fair_if_any_row_is, can_follow, cast, is_in_reach, reach }
import ./parting { Side, is_parting_in, partings, shirts_alone_decide_a_parting }
import ./team { Child, Letter, Team, a_word_has_its_rows_letters, letters_of, spell }
import ./words { Vocabulary }

part proofs/coach

// `won` carries the match on to a goal, and all of its later words are in the vocabulary.
pub spec fn is_a_win(game: Game, won: Game, vocabulary: Vocabulary) -> Bool {
  game.leads_to(won)
    and won.team().has_scored()
    and every car in game.partings.size..won.partings.size {
      is_parting_in(won.teams[car].row, won.partings[car], vocabulary)
    }
    and every car in game.teams.size..won.teams.size { vocabulary.has(won.teams[car].word()) }
}

// Two words are at most one swap apart if they have a stem in common. A stem is a word's letters in
// alphabetical order, less one.
fn stems(word: Str) -> List<List<Letter>> {
  letters = letters_of(word).sorted()
  List.filled_by(letters.size, i => letters[..i] + letters[i + 1..])
}

type WordsByStem = Map<List<Letter>, List<Text>>

type Search {
  vocabulary: Vocabulary,
  words_by_stem: WordsByStem,
  // Each word that has been reached, with the ball's place in it.
  reached: Set<(Text, Int)> = Set(),
}

fn file_by_stem(edit words_by_stem: WordsByStem, word: Text) {
  claim every stem in stems(word) { is_filed(word, stem, words_by_stem) }
  claim loses_no_word(old words_by_stem, words_by_stem)

  for done, stem in stems(word) {
    invariant every i in 0..done { is_filed(word, stems(word)[i], words_by_stem) }
    invariant loses_no_word(old words_by_stem, words_by_stem)

    words_by_stem.get_or_insert(stem, []).push(copy word)
  }
}

fn Search.new(team: Team, vocabulary: Vocabulary) -> Search {
  claim result.vocabulary == vocabulary and result.reached.is_empty() and result.covers(team)

  var words_by_stem = WordsByStem()
  words = vocabulary.words_of_length(team.row.size).filter(word => word.has(team.carrier().letter))
  for done, word in words {
    invariant every i in 0..done {
      every stem in stems(words[i]) { is_filed(words[i], stem, words_by_stem) }
    }

    file_by_stem(edit words_by_stem, word)
  }

  Search { vocabulary, words_by_stem }
}

fn Search.words_near(self, team: Team) -> List<Text> {
  proved require @covers(team)
  claim every next: Team {
    if could_follow(team, next, @vocabulary) { result.has(next.word()) }
  }

  words = stems(team.word()).flat_map(stem => @words_by_stem.get(stem) else [])
  prove every next: Team {
    if could_follow(team, next, @vocabulary) { words.has(next.word()) }
  } by {
    the_next_word_is_filed(self, team, next)
  }

  words
}

// The most even parting makes the best sign.
fn best_parting(team: Team, vocabulary: Vocabulary) -> List<Side>? {
  claim if result is some(sides) { is_parting_in(team.row, sides, vocabulary) }
  claim if result is none { not splits(team, vocabulary) }

  everyday = partings(team.row, :everyday)
  choices = if everyday.is_empty() { partings(team.row, vocabulary) } else { everyday }
  choices.min_by(sides => (2 * sides.count(side => side == :far) - sides.size).abs())
}

// Adds the match as it would be with this word next, if that's new and could still lead to a goal.
fn Search.try_word(edit self, game: Game, word: Text, edit games: List<Game>) {
  proved require game.phase() == :running_on
  claim @has_added(games, old self, old games) and are_next(game, games, old games)
  claim @has_tried(game, word, word.size)

  team = game.team()
  hindmost = team.row.size - 1 - reach * game.cars_to_come()
  for ball, letter in word.bytes {
    invariant @has_added(games, old self, old games) and are_next(game, games, old games)
    invariant @has_tried(game, word, ball)

    if letter != team.carrier().letter or ball < hindmost { continue }
    if not is_in_reach(team, ball) or @reached.has((copy word, ball)) { continue }
    row = cast(team, word, ball)
    proof the_next_word_can_be_cast(team, word, ball, @vocabulary)
    var later = copy game
    if later.run_on(row) {
      prove if row.get(ball) == team.carrier() { later.team().ball == ball }
      @reached.add((later.team().word(), later.team().ball))
      games.push(later)
    }
  }
}

// Plays one more car of the match, in every way that's worth trying.
fn Search.continue_from(edit self, take game: Game, edit games: List<Game>) {
  proved require @covers(game.team())
  claim @has_added(games, old self, old games) and are_next(old game, games, old games)
  claim @has_explored(old game)

  if game.phase() == :parting {
    _ = game.part(best_parting(game.team(), @vocabulary) else return)
  }

  if game.phase() != :running_on { return }
  words = @words_near(game.team())
  for done, word in words {
    invariant @has_added(games, old self, old games) and are_next(game, games, old games)
    invariant every i in 0..done { @has_tried(game, words[i], words[i].size) }

    @try_word(game, word, edit games)
  }
}

fn Search.continuations(edit self, games: [Game]) -> List<Game> {
  proved require every game in games { @covers(game.team()) }
  claim @has_added(result, old self, [])
  claim every later in result {
    any game in games { is_next(game, later) }
  }

  claim every game in games { @has_explored(game) }

  var found = List<Game>()
  for done, game in games {
    invariant @has_added(found, old self, [])
    invariant every later in found {
      any earlier in games { is_next(earlier, later) }
    }

    invariant every i in 0..done { @has_explored(games[i]) }

    @continue_from(game, edit found)
  }

  found
}

// The match played on to a goal in as few cars as the vocabulary allows.
pub fn quickest_win(game: Game, vocabulary: Vocabulary) -> Game? {
  claim if result is some(won) { game.leads_to(won) and won.team().has_scored() }
  claim every other: Game {
    if is_a_win(game, other, vocabulary) {
      result is some(won) and won.cars_passed() <= other.cars_passed()
    }
  }

  var search = Search(game.team(), vocabulary)
  var games: List<Game> = [game]
  spec var teams = game.teams.size
  while not games.is_empty() {
    invariant search.vocabulary == vocabulary and search.covers(game.team())
    invariant every later in games { game.leads_to(later) and later.teams.size == teams }
    invariant every other: Game {
      if is_a_win(game, other, vocabulary) { search.is_on_track(games, other) }
    }

    if games.first_where(it => it.team().has_scored()) is some(won) { return won }
    spec before = search
    next = search.continuations(games)
    prove every other: Game {
      if is_a_win(game, other, vocabulary) { search.is_on_track(next, other) }
    } by {
      the_search_stays_on_track(game, other, before, games, search, next)
    }

    games = next.sorted_by(it => -it.team().ball)
    spec teams += 1
  }

  none
}
