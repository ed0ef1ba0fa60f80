// Which words can start a match, and what to offer in place of one that can't.
import unicode
import ./coach { is_a_win, quickest_win }
import ./game { Evening, Game, a_goal_fits_any_evening }
import ./words { Vocabulary, is_word }

// What `par_of` says of every word that it accepts, a word and its par to a line. A search for each
// row of a list would be too slow. kick_off.tests checks the file.
const pars_text: Str = embed "pars.txt"
const pars = Map.of(pars_text.lines(), read_par)

const offer_count = 3

pub type Refusal = wrong_length | not_listed | no_win_in_time

fn read_par(line: Str) -> (Text, Int) {
  (word, some(par)) = line.cut(' ') else panic("{line} has no par")
  (word, par.to_int() else panic("{line} has no par"))
}

// What was typed, as the list would have it.
pub fn tidy(typed: Str) -> Text { unicode.trim(typed).upper_ascii() }

fn letter_count(word: Str) -> Int {
  var count = 0
  for character in word.chars { count += Int(unicode.is_letter(character)) }
  count
}

pub spec fn is_everyday_win(word: Str, won: Game) -> Bool { is_a_win(Game(word), won, :everyday) }

// The fewest cars in which everyday words can win from this word, or the first thing that stops it
// from kicking off.
pub fn par_of(word: Str) -> Int fails Refusal {
  claim if succeeds {
    is_word(word) and 5 <= letter_count(word) <= 7 and result < 6
  }

  claim if succeeds {
    any won: Game {
      Game(word).leads_to(won) and won.team().has_scored() and won.cars_passed() == result
    }
  }

  // A word that everyday words can win in time is never refused, or given too high a par.
  claim if is_word(word) and 5 <= letter_count(word) <= 7 {
    every won: Game {
      if is_everyday_win(word, won) and won.cars_passed() < 6 {
        succeeds and result <= won.cars_passed()
      }
    }
  }

  if letter_count(word) is not 5..=7 { fail Refusal.wrong_length }
  if not is_word(word) { fail Refusal.not_listed }
  won = quickest_win(Game(word), :everyday) else fail Refusal.no_win_in_time
  if not Evening.usual.has_time_for(won.cars_passed()) { fail Refusal.no_win_in_time }
  won.cars_passed()
}

// Nobody is offered a winter evening that they can't win before its last car.
pub proof fn winter_can_be_won_in_time(word: Str) {
  claim if par_of(word) returns par and Evening.winter.has_time_for(par) {
    any won: Game {
      Game(word, evening: :winter).leads_to(won)
        and won.team().has_scored()
        and won.cars_passed() < 4
    }
  }

  if par_of(word) returns par and Evening.winter.has_time_for(par) {
    if quickest_win(Game(word), :everyday) returns some(won) {
      a_goal_fits_any_evening(word, won, :winter)
    }
  }
}

// The same par with no search, or none if the word can't kick off.
pub fn listed_par(word: Str) -> Int? { pars.get(word) }

pub fn Refusal.explain(self, word: Str) -> Text {
  match self {
    :wrong_length => "A kick-off word needs five to seven letters."
    :not_listed => "{word} isn't in the word list."
    :no_win_in_time => "Everyday words can't win {word} before the last car."
  }
}

// A letter that both words have twice counts twice.
fn shared_letters(word: Str, other: Str) -> Int {
  var unmatched: List<u8> = other.bytes
  for letter in word.bytes {
    if unmatched.find(letter) is some(place) { _ = unmatched.swap_remove(place) }
  }

  other.size - unmatched.size
}

// The everyday words of this length that can kick off, and are most like this one.
pub fn offers_for(word: Str) -> List<Text> {
  length = letter_count(word)
  var offers = pars.keys().filter(it => it.size == length and Vocabulary.everyday.has(it))
  offers.sort_by(it => (-shared_letters(word, it), it[..]))
  offers.truncate(offer_count)
  offers
}
