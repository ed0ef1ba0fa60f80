// The children, and the row that they make in the road.
import json { Json }

pub type Letter = u8 where 'A' <= it <= 'Z'

// Several children may wear the same letter, and the number on their backs tells them apart.
pub data Child { letter: Letter, number: Int }
Child is Json

// `ball` is the place in the row of the child who has the ball, counting from 0.
pub data Team { row: List<Child>, ball: Int } where 0 <= ball < row.size

pub const alphabet = letters_of("ABCDEFGHIJKLMNOPQRSTUVWXYZ")

pub fn letters_of(word: Str) -> List<Letter> {
  claim if word.bytes.all(byte => 'A' <= byte <= 'Z') {
    result.size == word.size and every i in 0..word.size { result[i] == word[i] }
  }

  word.bytes.filter_map(byte => Letter.of(byte))
}

pub fn Child.shirt(self) -> Text {
  claim result.bytes == [@letter]

  "{Char(@letter)}"
}

pub fn spell(row: [Child]) -> Text {
  claim result.size == row.size
  claim every place, child in row { result[place] == child.letter }

  row.map(child => child.shirt()).join("")
}

pub proof fn a_word_has_its_rows_letters(row: [Child]) {
  claim letters_of(spell(row)) == row.map(child => child.letter)
}

// Someone who wears this letter, and isn't one of the others.
pub fn newcomer(letter: Letter, others: [Child]) -> Child {
  claim result.letter == letter and not others.has(result)

  var number = 1
  while others.has(Child { letter, number }) { number += 1 }
  Child { letter, number }
}

// A team that spells the word, with the ball at its front.
pub fn Team.new(word: Str) -> Team {
  claim result.ball == 0 and result.row.all_distinct(child => child)
  claim result.row.map(child => child.letter) == letters_of(word)

  var row = List<Child>()
  for letter in letters_of(word) { row.push(newcomer(letter, row)) }
  Team { row, ball: 0 }
}

pub fn Team.word(self) -> Text { spell(@row) }

pub fn Team.carrier(self) -> Child { @row[@ball] }

pub fn Team.has_scored(self) -> Bool { @ball == @row.size - 1 }

// They spell the same word with the ball in the same place, though the children may differ.
pub spec fn Team.is_twin(self, other: Team) -> Bool {
  @word() == other.word() and @ball == other.ball
}

// Who goes off and who comes on, to make the next team.
pub fn Team.substitution(self, next: Team) -> (Child, Child)? {
  off = try @row.first_where(child => not next.row.has(child))
  on = try next.row.first_where(child => not @row.has(child))
  (off, on)
}
