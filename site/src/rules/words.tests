expect ["FRIEND", "FIN", "RED", "A", "I"].all(word => Vocabulary.everyday.has(word))
expect is_word("FEN") and not Vocabulary.everyday.has("FEN")
expect ["COLOUR", "COLOR", "ZYGOTES"].all(word => is_word(word))

expect ["", "F", "FRND", "fin", "ETC", "XIV", "D A", "ZZZZZZZ", "FOOTBALL"].all(
  word => not is_word(word)
)

test "each file is laid out as the lookup needs" {
  shelves = each(everyday_shelves, other_shelves)
  length = each(1..=7)
  words = shelved_words(shelves, length)
  expect words.is_sorted()
  expect words.join(" ") == shelves[length - 1].text.replace("\n", " ")
  expect words.all(word => word.bytes.all(letter => letter is 'A'..='Z'))
}

test "every listed word is found, and is listed once" {
  words = Vocabulary.generous.words_of_length(each(1..=7))
  expect words.all(word => is_word(word))
  expect Set.of(words).size == words.size
}
