// The game's word list. Every word in either file counts in play, and matches are set with the
// everyday ones.
//
// Each file has a paragraph for each length, in alphabetical order, with one space or newline
// between words. So a word can be looked up where it lies, and the page has no index to build.

const everyday_text: Str = embed "everyday_words.txt"
const other_text: Str = embed "other_words.txt"

const everyday_shelves = read_shelves(everyday_text)
const other_shelves = read_shelves(other_text)

pub type Vocabulary = everyday | generous

// All of a file's words that have one length.
type Shelf { length: Size, text: Text } where text.bytes.all(byte => byte < 128)

fn read_shelves(file: Str) -> List<Shelf> {
  paragraphs = file.trim().split_text("\n\n").list()
  List.filled_by(paragraphs.size, i => Shelf { length: i + 1, text: paragraphs[i] })
}

fn Shelf.count(self) -> Int { (@text.size + 1) / (@length + 1) }

fn Shelf.word(self, index: Int) -> Str {
  require 0 <= index < @count()

  start = index * (@length + 1)
  @text[start..start + @length]
}

fn is_shelved(shelves: [Shelf], word: Str) -> Bool {
  claim never panics
  claim terminates
  claim if result {
    shelves.get(word.size - 1) is some(shelf)
      and any i in 0..shelf.count() { shelf.word(i) == word }
  }

  shelf = shelves.get(word.size - 1) else return false
  var low = 0, high = shelf.count()
  while low < high {
    middle = (low + high) / 2
    if shelf.word(middle) < word { low = middle + 1 } else { high = middle }
  }

  low < shelf.count() and shelf.word(low) == word
}

fn shelved_words(shelves: [Shelf], length: Int) -> List<Text> {
  claim every word: Text {
    if word.size == length and is_shelved(shelves, word) { result.has(word) }
  }

  shelf = shelves.get(length - 1) else return []
  List.filled_by(shelf.count(), i => Text(shelf.word(i)))
}

pub fn Vocabulary.has(self, word: Str) -> Bool {
  is_shelved(everyday_shelves, word) or (self == :generous and is_shelved(other_shelves, word))
}

// The everyday words come first.
pub fn Vocabulary.words_of_length(self, length: Int) -> List<Text> {
  claim every word: Text {
    if word.size == length and @has(word) { result.has(word) }
  }

  everyday = shelved_words(everyday_shelves, length)
  if self == :everyday { everyday } else { everyday + shelved_words(other_shelves, length) }
}

pub fn is_word(word: Str) -> Bool { Vocabulary.generous.has(word) }
