part of lineup

// Both rows have as many places for the letters that the first has used up, and the other can't
// fill more of them from the team.
proof fn no_row_has_fewer_bystanders(team: Team, row: [Child], other: [Child]) {
  require row.size == other.size and every i in 0..row.size { row[i].letter == other[i].letter }
  require row.has(team.carrier()) and not has_repeat(other)
  require every child in row { team.row.has(child) or is_used_up(team, row, child.letter) }
  claim row.count(child => not team.row.has(child)) <= other.count(child => not team.row.has(child))

  ours = row.filter(child => is_used_up(team, row, child.letter) and team.row.has(child))
  theirs = other.filter(child => is_used_up(team, row, child.letter) and team.row.has(child))
  places = row.count(child => is_used_up(team, row, child.letter))
  prove places == other.count(child => is_used_up(team, row, child.letter))
  pigeonhole(theirs, child => child, ours)
  prove row.count(child => not team.row.has(child)) + ours.size <= places
  prove places <= other.count(child => not team.row.has(child)) + theirs.size
}
