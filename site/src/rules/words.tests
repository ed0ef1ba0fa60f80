import ./model { listed }

expect ["FRIEND", "FIN", "RED", "A", "I"].all(word => Vocabulary.everyday.has(word))
expect is_word("FEN") and not Vocabulary.everyday.has("FEN")
expect ["COLOUR", "COLOR", "ZYGOTES"].all(word => is_word(word))

expect ["", "F", "FRND", "fin", "ETC", "XIV", "D A", "ZZZZZZZ", "FOOTBALL"].all(
  word => not is_word(word)
)

fn not_everyday(words: Str) -> List<Text> {
  words.words().list().map(word => Text(word)).filter(word => not Vocabulary.everyday.has(word))
}

// Where the line falls is a matter of judgement, but a child knows the whole of these families.
test "the words that every child knows are everyday ones" {
  numbers = """
    ZERO ONE TWO THREE FOUR FIVE SIX SEVEN EIGHT NINE TEN ELEVEN TWELVE FIFTEEN SIXTEEN TWENTY
    THIRTY FORTY FIFTY SIXTY SEVENTY EIGHTY NINETY HUNDRED MILLION BILLION
    FIRST SECOND THIRD FOURTH FIFTH SIXTH SEVENTH EIGHTH NINTH TENTH TWELFTH
    """

  colours = "RED ORANGE YELLOW GREEN BLUE PURPLE PINK BROWN BLACK WHITE GREY GRAY GOLD SILVER"
  helping_verbs = "CAN COULD MAY MIGHT MUST OUGHT SHALL SHOULD WILL WOULD AM IS ARE WAS WERE BEEN"
  pronouns = """
    I ME MY MINE YOU YOUR YOURS HE HIM HIS SHE HER HERS IT ITS WE US OUR OURS THEY THEM THEIR THEIRS
    WHO WHOM WHOSE ANYONE ANYBODY NOBODY SOMEONE OTHER OTHERS
    """

  directions = """
    ABOVE ACROSS AGAINST ALONG AMONG AROUND BEHIND BELOW BENEATH BESIDE BETWEEN BEYOND DOWN FORWARD
    INSIDE NEAR NOWHERE OUTSIDE OVER PAST THROUGH TOWARDS UNDER UP UPWARDS
    """

  expect not_everyday("{numbers} {colours} {helping_verbs} {pronouns} {directions}") == []
}

test "a common word's regular endings are everyday too" {
  families = """
    BIG BIGGER BIGGEST BLUE BLUER BLUEST BLUES COUGH COUGHS COUGHED EXACT EXACTLY FILM FILMS FILMED
    FILMING FIVE FIVES FOUR FOURS HAPPY HAPPIER HAPPILY RETAIL RETAILS SENATOR WILL WILLS WILLED
    WILLING YELLOW YELLOWS YOUNG YOUNGER
    """

  expect not_everyday(families) == []
}

test "an everyday verb isn't left without one of its endings" {
  everyday = listed(:everyday)
  var missing = List<Text>()
  for verb in everyday {
    stem = verb.strip_suffix("E") else verb[..]
    forms: List<Text> = ["{stem}ED", "{stem}ING", "{verb}S"]

    // A short stem is often some other word's, as with WED and WING.
    if stem.size < 4 or not everyday.has(forms[0]) { continue }
    missing.append(forms.filter(form => is_word(form) and not everyday.has(form)))
  }

  expect missing == []
}

test "each file is laid out as the lookup needs" {
  shelves = each(everyday_shelves, other_shelves)
  length = each(1..=7)
  words = shelved_words(shelves, length)
  expect words.is_sorted()
  expect words.join(" ") == shelves[length - 1].text.replace("\n", " ")
  expect words.all(word => word.bytes.all(letter => letter is 'A'..='Z'))
}

test "every listed word is found, and is listed once" {
  words = Vocabulary.generous.words_of_length(each(1..=7))
  expect words.all(word => is_word(word))
  expect Set.of(words).size == words.size
}

test "the lookup agrees with a plain reading of the files, on every word and on near misses" {
  vocabulary = each(Vocabulary.everyday, Vocabulary.generous)
  words = listed(vocabulary)
  expect Set.of(List.filled_by(9, n => n).flat_map(n => vocabulary.words_of_length(n))) == words
  for word in listed(:generous) {
    tries: List<Text> = [word, word[1..], "{word}S", "{word[..word.size - 1]}E"]
    for tried in tries { expect vocabulary.has(tried) == words.has(tried) }
  }
}

expect Vocabulary.generous.words_of_length(1).sorted() == ["A", "I", "O"]
