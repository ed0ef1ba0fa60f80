part of lineup

// Both rows have as many places for the letters that the first has used up, and the other can't
// fill more of them from the team.
proof fn no_row_has_fewer_bystanders(team: Team, row: [Child], twin: Team, other: [Child]) {
  require twin == team or (team.is_twin(twin) and team.row.all_distinct(child => child))
  require row.size == other.size and every i in 0..row.size { row[i].letter == other[i].letter }
  require row.has(team.carrier()) and not has_repeat(other)
  require every child in row { team.row.has(child) or is_used_up(team, row, child.letter) }
  claim row.count(child => not team.row.has(child)) <= other.count(child => not twin.row.has(child))

  ours = row.filter(child => is_used_up(team, row, child.letter) and team.row.has(child))
  theirs = other.filter(child => is_used_up(team, row, child.letter) and twin.row.has(child))
  places = row.count(child => is_used_up(team, row, child.letter))
  if twin == team {
    pigeonhole(theirs, child => child, ours)
  } else {
    our_bench = team.row.filter(child => is_used_up(team, row, child.letter))
    their_bench = twin.row.filter(child => is_used_up(team, row, child.letter))
    prove team.row.size == twin.row.size
      and every i, child in team.row { child.letter == twin.row[i].letter }
    prove our_bench.size == their_bench.size
    pigeonhole(theirs, child => child, their_bench)
    pigeonhole(our_bench, child => child, ours)
  }

  prove row.count(child => not team.row.has(child)) + ours.size <= places
  prove places <= other.count(child => not twin.row.has(child)) + theirs.size
}

proof fn no_fair_row_spells_a_foul(team: Team, row: [Child]) {
  claim every foul: Foul {
    every fair: Team {
      not (is_true_of(foul, team, row) and can_follow(team, fair) and fair.word() == spell(row))
    }
  }

  prove every fair: Team {
    if can_follow(team, fair) and fair.word() == spell(row) {
      row[fair.ball].letter == team.carrier().letter and is_in_reach(team, fair.ball)
    }
  }
}

// So a foul of the cast's is the word's.
proof fn no_children_spell_it_better(team: Team, row: [Child], best: [Child], ball: Int) {
  require 0 <= ball < row.size and row[ball].letter == team.carrier().letter
  require best == cast(team, spell(row), ball)
  claim spell(best) == spell(row) and best.find(team.carrier()) == ball
  claim every other: List<Child> {
    if spell(other) == spell(row) and not has_repeat(other) {
      best.count(child => not team.row.has(child)) <= other.count(child => not team.row.has(child))
    }
  }

  prove every other: List<Child> {
    if spell(other) == spell(row) and not has_repeat(other) {
      best.count(child => not team.row.has(child)) <= other.count(child => not team.row.has(child))
    }
  } by {
    no_row_has_fewer_bystanders(team, best, team, other)
  }
}
