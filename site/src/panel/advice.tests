import random
import ../rules/fixtures { Fixture }
import ../rules/helpers { position_of, wander }
import ../rules/model { Position, listed }
import ../rules/team { alphabet, letters_of }

// The team's own word, listed words that are a swap away, and jumbles with up to two new letters.
fn words_to_try(here: Position, words: Set<Text>, edit dice: random.Rng) -> List<Text> {
  near = Position { ..here, ball: dice.below(here.word.size) }.next(words)
  var found = near.map(it => copy it.word)
  dice.shuffle(edit found)
  found.truncate(10)
  for _ in 0..10 {
    var letters = letters_of(here.word)
    for place in 0..dice.below(3) { letters[place] = alphabet[dice.below(26)] }
    dice.shuffle(edit letters)
    found.push(letters.map(letter => "{Char(letter)}").join(""))
  }

  found + [here.word]
}

// Each letter is typed, or is worn by anyone who's free, who is tapped or dragged on.
fn made_anyhow(team: Team, word: Str, edit dice: random.Rng) -> Huddle {
  var huddle = Huddle(team)
  for place, letter in letters_of(word) {
    free = team.row.filter(it => it.letter == letter and huddle.place_of(it) is none)
    child = free.get(dice.below(free.size + 1)) else huddle.bystander(letter)
    match dice.below(3) {
      0 => huddle.type_letter(letter)
      1 => huddle.add(child)
      else => huddle.put(child, place)
    }
  }

  huddle
}

test "however a word is made, it gets the model's reason, and a fair one is never refused" {
  set_time_limit(120s)
  fixture = Fixture.all[each(0..Fixture.all.size)]
  words = listed(:generous)
  var dice = random.new(Int(fixture))
  for game in wander(fixture, u64(Int(fixture)), words) {
    if game.phase() != :running_on { continue }
    for word in words_to_try(position_of(game), words, edit dice) {
      huddle = made_anyhow(game.team(), word, edit dice)
      reason = position_of(game).reason_against(word, words)
      expect game.allows(:run_on(huddle.finished() else [])) == (reason is none)
      if reason is some(text) { expect for_running_on(game, huddle) == text }
    }
  }
}
