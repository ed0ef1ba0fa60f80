import ./model { listed }

expect ["FRIEND", "FIN", "RED", "A", "I"].all(word => Vocabulary.everyday.has(word))
expect is_word("FEN") and not Vocabulary.everyday.has("FEN")
expect ["COLOUR", "COLOR", "ZYGOTES"].all(word => is_word(word))

expect ["", "F", "FRND", "fin", "ETC", "XIV", "D A", "ZZZZZZZ", "FOOTBALL"].all(
  word => not is_word(word)
)

test "each file is laid out as the lookup needs" {
  shelves = each(everyday_shelves, other_shelves)
  length = each(1..=7)
  words = shelved_words(shelves, length)
  expect words.is_sorted()
  expect words.join(" ") == shelves[length - 1].text.replace("\n", " ")
  expect words.all(word => word.bytes.all(letter => letter is 'A'..='Z'))
}

test "every listed word is found, and is listed once" {
  words = Vocabulary.generous.words_of_length(each(1..=7))
  expect words.all(word => is_word(word))
  expect Set.of(words).size == words.size
}

test "the lookup agrees with a plain reading of the files, on every word and on near misses" {
  vocabulary = each(Vocabulary.everyday, Vocabulary.generous)
  words = listed(vocabulary)
  expect Set.of(List.filled_by(9, n => n).flat_map(n => vocabulary.words_of_length(n))) == words
  for word in listed(:generous) {
    tries: List<Text> = [word, word[1..], "{word}S", "{word[..word.size - 1]}E"]
    for tried in tries { expect vocabulary.has(tried) == words.has(tried) }
  }
}

expect Vocabulary.generous.words_of_length(1).sorted() == ["A", "I", "O"]
