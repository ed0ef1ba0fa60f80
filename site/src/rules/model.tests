// A slow, plain version of the game, written from the README's rules. It knows nothing of children,
// and reads the word files for itself, so that it shares no mistake with the code that it checks.
import ./words { Vocabulary }

const everyday_file: Str = embed "everyday_words.txt"
const other_file: Str = embed "other_words.txt"

pub fn listed(vocabulary: Vocabulary) -> Set<Text> {
  var words = Set<Text>()
  for word in everyday_file.words() { words.add(word) }
  if vocabulary == :generous {
    for word in other_file.words() { words.add(word) }
  }

  words
}

pub data Position { word: Text, ball: Int }

pub fn Position.is_goal(self) -> Bool { @ball == @word.size - 1 }

// A split has a bit for each letter, which is set if it takes the near pavement.
pub fn is_split(word: Str, split: Int, words: Set<Text>) -> Bool {
  var far = "", near = ""
  for place, letter in word.bytes {
    if (split >> place) & 1 == 1 { near.push(letter) } else { far.push(letter) }
  }

  words.has(far) and words.has(near)
}

pub fn splits(word: Str, words: Set<Text>) -> List<Int> {
  List.filled_by(1 << word.size, split => split).filter(split => is_split(word, split, words))
}

fn is_one_swap_at_most(before: Str, after: Str) -> Bool {
  var spare = [0; 26], swaps = 0
  for letter in before.bytes { spare[letter - 'A'] += 1 }
  for letter in after.bytes {
    if spare[letter - 'A'] > 0 { spare[letter - 'A'] -= 1 } else { swaps += 1 }
  }

  swaps <= 1
}

pub fn Position.next(self, words: Set<Text>) -> List<Position> {
  var found = List<Position>()
  for word in words {
    if word.size != @word.size or word == @word or not is_one_swap_at_most(@word, word) { continue }
    for ball, letter in word.bytes {
      if letter == @word[@ball] and (ball - @ball).abs() <= 2 {
        found.push(Position { word, ball })
      }
    }
  }

  found
}

// What the player is told of a word that can't run on, which is the first thing that's wrong with
// it.
pub fn Position.reason_against(self, word: Str, words: Set<Text>) -> Text? {
  letter = @word[@ball]
  if not word.bytes.has(letter) { return "{Char(letter)} has the ball, and can't be swapped." }
  if not is_one_swap_at_most(@word, word) { return "Only one bystander can come on for each car." }
  if not words.has(word) { return "{word} isn't in the word list." }
  if word == @word { return "They were {word} before. It has to be a new word." }
  if word.bytes[max(0, @ball - 2)..min(word.size, @ball + 3)].has(letter) { return none }
  "{word} is a word, but the ball can only move two places for each car."
}

pub fn dusk_after(is_winter: Bool) -> Int {
  if is_winter { 4 } else { 6 }
}

// The fewest cars in which a goal can be scored, from any of these teams that have just run on.
pub fn fewest_cars(starts: [Position], cars_passed: Int, dusk: Int, words: Set<Text>) -> Int? {
  var seen = Set.of(starts), positions: List<Position> = starts
  for cars in cars_passed..=dusk {
    if positions.any(position => position.is_goal()) { return cars }
    var later = List<Position>()
    for position in positions {
      if cars == dusk or splits(position.word, words).is_empty() { continue }
      for next in position.next(words) {
        if seen.has(next) { continue }
        seen.add(next)
        later.push(next)
      }
    }

    positions = later
  }

  none
}

// The par of every listed word of this length that everyday words can win in five cars. It works
// back from the goals, since a search from each word would take too long.
pub fn pars_of_length(length: Int) -> Map<Text, Int> {
  everyday = listed(:everyday)
  var splitting = Set<Text>(), positions = List<Position>(), pars = Map<Text, Int>()
  for word in listed(:generous) {
    if word.size != length { continue }
    if not splits(word, everyday).is_empty() { splitting.add(word) }
    positions.push(Position { word, ball: length - 1 })
  }

  var seen = Set.of(positions)
  for cars in 1..=5 {
    var found = List<Position>()
    for position in positions.filter(it => everyday.has(it.word)) {
      // One team can follow another just when the other could follow it.
      for earlier in position.next(splitting) {
        if seen.has(earlier) { continue }
        seen.add(earlier)
        found.push(earlier)
        if earlier.ball == 0 { pars[earlier.word] = cars }
      }
    }

    positions = found
  }

  pars
}

fn letters_in_common(word: Str, other: Str) -> Int {
  "ABCDEFGHIJKLMNOPQRSTUVWXYZ".bytes.sum(letter => {
    min(word.bytes.count(it => it == letter), other.bytes.count(it => it == letter))
  })
}

// The three choices of the word's length that share most letters with it.
pub fn nearest_words(word: Str, choices: [Text]) -> List<Text> {
  alphabetical = choices.filter(it => it.size == word.size).sorted()
  var found = List<Text>()
  for shared in reverse 0..=word.size {
    found += alphabetical.filter(it => letters_in_common(word, it) == shared)
  }

  found[..3]
}
