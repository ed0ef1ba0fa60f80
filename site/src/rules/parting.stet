// How a team gets out of the way of a car.
import json { Json }
import ./team { Child, spell }
import ./words { Vocabulary, is_word }

part proofs/parting

// The far pavement is the one with the shops.
pub type Side = far | near
Side is Json

// The children on one pavement, in the order that they had in the road. `sides` says where each
// child of the row has jumped.
pub fn on_side(row: [Child], sides: [Side], side: Side) -> List<Child> {
  require sides.size == row.size
  claim result == range_list(0, row.size).filter(i => sides[i] == side).map(i => row[i])

  var children = List<Child>()
  for place, child in row {
    if sides[place] == side { children.push(child) }
  }

  children
}

pub fn word_on(row: [Child], sides: [Side], side: Side) -> Text { spell(on_side(row, sides, side)) }

pub fn is_parting(row: [Child], sides: [Side]) -> Bool {
  claim result
    == (sides.size == row.size and every side: Side { is_word(spell(on_side(row, sides, side))) })

  sides.size == row.size
    and is_word(word_on(row, sides, :far))
    and is_word(word_on(row, sides, :near))
}

pub proof fn nobody_is_left_in_the_road(row: [Child], sides: [Side]) {
  require is_parting(row, sides)
  claim every child in row {
    on_side(row, sides, :far).has(child) or on_side(row, sides, :near).has(child)
  }
}

pub spec fn is_parting_in(row: [Child], sides: [Side], vocabulary: Vocabulary) -> Bool {
  sides.size == row.size
    and vocabulary.has(word_on(row, sides, :far))
    and vocabulary.has(word_on(row, sides, :near))
}

pub proof fn shirts_alone_decide_a_parting(
  row: [Child],
  other: [Child],
  sides: [Side],
  vocabulary: Vocabulary,
) {
  require spell(row) == spell(other) and is_parting_in(row, sides, vocabulary)
  claim is_parting_in(other, sides, vocabulary)

  prove every i in 0..row.size { row[i].letter == other[i].letter }
  prove word_on(row, sides, :far) == word_on(other, sides, :far)
  prove word_on(row, sides, :near) == word_on(other, sides, :near)
}

// Every way for this many children to jump, with the first taking the far pavement.
fn ways_to_jump(children: Int) -> List<List<Side>> {
  require children >= 1
  claim every sides: List<Side> {
    result.has(sides) == (sides.size == children and sides[0] == :far)
  }

  if children == 1 { return [[:far]] }
  shorter = ways_to_jump(children - 1)
  longer = shorter.flat_map(sides => Side.all.map(side => sides + [side]))
  prove every sides: List<Side> {
    if sides.size == children and sides[0] == :far { longer.has(sides) }
  } by {
    prove shorter.has(sides[..children - 1])
    prove sides == sides[..children - 1] + [sides[children - 1]]
  }

  longer
}

// Every way to part the row into two words. Swapping the pavements makes nothing new, so the first
// child always takes the far one.
pub fn partings(row: [Child], vocabulary: Vocabulary) -> List<List<Side>> {
  claim every sides in result { is_parting_in(row, sides, vocabulary) }
  claim every sides: List<Side> {
    if is_parting_in(row, sides, vocabulary) { not result.is_empty() }
  }

  found = ways_to_jump(row.size)
    .filter(sides => Side.all.all(side => vocabulary.has(word_on(row, sides, side))))
  prove every sides: List<Side> {
    if is_parting_in(row, sides, vocabulary) and sides[0] == :far { found.has(sides) }
  }

  prove every sides: List<Side> {
    if is_parting_in(row, sides, vocabulary) and sides[0] == :near { not found.is_empty() }
  } by {
    swapping_pavements_swaps_the_words(row, sides, swapped(sides))
  }

  found
}

pub fn can_part(row: [Child]) -> Bool {
  claim result == any sides: List<Side> { is_parting(row, sides) }

  not partings(row, :generous).is_empty()
}
