part of parting

spec fn swapped(sides: [Side]) -> [Side] {
  sides.map(side => if side == :far { Side.near } else { Side.far })
}

proof fn swapping_pavements_swaps_the_words(row: [Child], sides: [Side], others: [Side]) {
  require sides.size == row.size and others.size == row.size
  require every place in 0..row.size { sides[place] != others[place] }
  claim on_side(row, sides, :far) == on_side(row, others, :near)
  claim on_side(row, sides, :near) == on_side(row, others, :far)

  filter_same(range_list(0, row.size), i => sides[i] == :far, i => others[i] == :near)
  filter_same(range_list(0, row.size), i => sides[i] == :near, i => others[i] == :far)
}
