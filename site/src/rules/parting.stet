// How a team gets out of the way of a car.
import json { Json }
import ./team { Child, spell }
import ./words { Vocabulary, is_word }

// The far pavement is the one with the shops.
pub type Side = far | near
Side is Json

// The children on one pavement, in the order that they had in the road. `sides` says where each
// child of the row has jumped.
pub fn on_side(row: [Child], sides: [Side], side: Side) -> List<Child> {
  require sides.size == row.size
  claim result == range_list(0, row.size).filter(i => sides[i] == side).map(i => row[i])

  var children = List<Child>()
  for place, child in row {
    if sides[place] == side { children.push(child) }
  }

  children
}

pub fn word_on(row: [Child], sides: [Side], side: Side) -> Text { spell(on_side(row, sides, side)) }

pub fn is_parting(row: [Child], sides: [Side]) -> Bool {
  claim result
    == (sides.size == row.size and every side: Side { is_word(spell(on_side(row, sides, side))) })

  sides.size == row.size
    and is_word(word_on(row, sides, :far))
    and is_word(word_on(row, sides, :near))
}

pub proof fn nobody_is_left_in_the_road(row: [Child], sides: [Side]) {
  require is_parting(row, sides)
  claim every child in row {
    on_side(row, sides, :far).has(child) or on_side(row, sides, :near).has(child)
  }
}

// Every way to part the row into two words. Swapping the pavements makes nothing new, so the first
// child always takes the far one.
pub fn partings(row: [Child], vocabulary: Vocabulary) -> List<List<Side>> {
  var choices: List<List<Side>> = [[:far]]
  for _ in 1..row.size {
    choices = choices.flat_map(sides => Side.all.map(side => sides + [side]))
  }

  choices.filter(sides => Side.all.all(side => vocabulary.has(word_on(row, sides, side))))
}

pub fn can_part(row: [Child]) -> Bool { not partings(row, :generous).is_empty() }
