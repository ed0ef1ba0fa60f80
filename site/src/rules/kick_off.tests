import ./helpers { fewest_cars_for }
import ./model { listed, nearest_words, pars_of_length }
import ./parting { Side }

expect [par_of("PLAYER"), par_of("TENOR"), par_of("HEART")] == [3, 2, 2]
expect not Vocabulary.everyday.has("TENOR")
expect [" player ", "Player\u{a0}", "\tPLAYER"].all(typed => tidy(typed) == "PLAYER")

test "a word is refused for the first thing that's wrong with it" {
  for word in ["BALL", "FOOTBALL", "", "XQZ", "12345", "CAFÉ"] {
    expect par_of(word) fails Refusal.wrong_length
    expect offers_for(word) == []
  }

  for word in ["FREIND", "CAFÉS", "ICE-CAP", "HEART!"] {
    expect par_of(word) fails Refusal.not_listed
    expect offers_for(word).size == 3
  }

  for word in ["FRIEND", "WHITE", "JUMPY"] { expect par_of(word) fails Refusal.no_win_in_time }
  expect fewest_cars_for(Game("WHITE"), listed(:everyday)) == 6
}

expect ["FREIND", "FRIEND"].all(word => offers_for(word) == ["REFUND", "REWIND", "ADMIRE"])

// After a change to the word list, put what this gives in pars.txt. README.md has the command.
fn model_pars_text() -> Text {
  lines = [5, 6, 7].flat_map(length => pars_of_length(length).map((word, par) => "{word} {par}\n"))
  lines.sorted().join("")
}

test "pars.txt has just the words that the model can win in time, with the model's pars" {
  set_time_limit(120s)
  expect pars_text == model_pars_text()
  expect pars.count((word, _) => Vocabulary.everyday.has(word)) == 828
}

test "every word in pars.txt kicks off with that par, and the search wins it by everyday words" {
  set_time_limit(240s)
  length = each(5, 6, 7)
  everyday = listed(:everyday)
  for word, par in pars {
    if word.size != length { continue }
    expect par_of(word) == par
    won = quickest_win(Game(word), :everyday) else panic("it has a par")
    for car in 0..par {
      expect everyday.has(won.teams[car + 1].word())
      expect Side.all.all(side => everyday.has(won.word_on(car, side)))
    }
  }
}

test "a listed word that isn't in pars.txt can't be won in time" (pick: u16) {
  words = Vocabulary.generous.words_of_length(each(5, 6, 7))
  word = words[Int(pick) % words.size]
  if listed_par(word) is none { expect par_of(word) fails Refusal.no_win_in_time }
}

test "the offers are the model's" (pick: u16) {
  words = Vocabulary.generous.words_of_length(each(5, 6, 7))
  word = words[Int(pick) % words.size]
  choices = pars.keys().filter(it => Vocabulary.everyday.has(it))
  expect offers_for(word) == nearest_words(word, choices)
}
