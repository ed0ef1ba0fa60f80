// Looks for the quickest way to a goal. It plays real moves on copies of the match, so whatever it
// finds is within the rules.
import ./game { Game, cars_before_dusk }
import ./lineup { cast, is_in_reach, reach }
import ./parting { Side, partings }
import ./team { Letter, Team, letters_of }
import ./words { Vocabulary }

// Two words are at most one swap apart if they have a stem in common. A stem is a word's letters in
// alphabetical order, less one.
fn stems(word: Str) -> List<List<Letter>> {
  letters = letters_of(word).sorted()
  List.filled_by(letters.size, i => letters[..i] + letters[i + 1..])
}

type Search {
  vocabulary: Vocabulary,
  words_by_stem: Map<List<Letter>, List<Text>>,
  // Each word that has been reached, with the ball's place in it.
  reached: Set<(Text, Int)> = Set(),
}

fn Search.new(team: Team, vocabulary: Vocabulary) -> Search {
  var words_by_stem = Map<List<Letter>, List<Text>>()
  for word in vocabulary.words_of_length(team.row.size) {
    if not word.has(team.carrier().letter) { continue }
    for stem in stems(word) { words_by_stem.get_or_insert(stem, []).push(copy word) }
  }

  Search { vocabulary, words_by_stem }
}

// The most even parting makes the best sign.
fn best_parting(team: Team, vocabulary: Vocabulary) -> List<Side>? {
  everyday = partings(team.row, :everyday)
  choices = if everyday.is_empty() { partings(team.row, vocabulary) } else { everyday }
  choices.min_by(sides => (2 * sides.count(side => side == :far) - sides.size).abs())
}

// The match as it would be with each new word that could be next, and could still lead to a goal.
fn Search.continuations(edit self, take game: Game) -> List<Game> {
  claim every next in result { (old game).leads_to(next) }

  if game.phase() == :parting {
    _ = game.part(best_parting(game.team(), @vocabulary) else return [])
  }

  team = game.team()
  hindmost = team.row.size - 1 - reach * (cars_before_dusk - game.cars_passed())
  var games = List<Game>()
  for word in stems(team.word()).flat_map(stem => @words_by_stem.get(stem) else []) {
    for ball, letter in word.bytes {
      if letter != team.carrier().letter or ball < hindmost { continue }
      if not is_in_reach(team, ball) or @reached.has((copy word, ball)) { continue }
      var next = copy game
      if next.run_on(cast(team, word, ball)) {
        @reached.add((copy word, ball))
        games.push(next)
      }
    }
  }

  games
}

// The match played on to a goal in as few cars as the vocabulary allows.
pub fn quickest_win(game: Game, vocabulary: Vocabulary) -> Game? {
  claim if result is some(won) { game.leads_to(won) and won.team().has_scored() }

  var search = Search(game.team(), vocabulary)
  var games: List<Game> = [game]
  while not games.is_empty() {
    invariant every later in games { game.leads_to(later) }

    if games.first_where(it => it.team().has_scored()) is some(won) { return won }
    games = games.flat_map(it => search.continuations(it)).sorted_by(it => -it.team().ball)
  }

  none
}
