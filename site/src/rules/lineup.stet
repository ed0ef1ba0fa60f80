// How a team runs back on, once the car has gone.
import ./team { Child, Letter, Team, a_word_has_its_rows_letters, letters_of, newcomer, spell }
import ./words { is_word }

part proofs/lineup

// The most places that the ball can move for one car.
pub const reach = 2

// What's wrong with a row that wants to run on.
pub type Foul = ball_left_behind | two_swaps | not_a_word | same_word | out_of_reach

// A row that hasn't a child of its own for each place. A save may hold one, but no player can make
// one.
pub type Miscounted {}

// The rule, as the brief gives it.
pub spec fn can_follow(before: Team, after: Team) -> Bool {
  after.row.size == before.row.size
    and every later in 0..after.row.size {
      every earlier in 0..later { after.row[earlier] != after.row[later] }
    }
    and after.row.count(child => not before.row.has(child)) <= 1
    and after.row[after.ball] == before.row[before.ball]
    and before.ball - 2 <= after.ball <= before.ball + 2
    and is_word(after.word())
    and after.word() != before.word()
}

fn has_repeat(row: [Child]) -> Bool {
  claim result == any later in 0..row.size {
    any earlier in 0..later { row[earlier] == row[later] }
  }

  for place, child in row {
    if row[..place].has(child) { return true }
  }

  false
}

pub fn is_in_reach(team: Team, place: Int) -> Bool { (place - team.ball).abs() <= reach }

// The team that this row makes, if it may follow the one before.
pub fn line_up(before: Team, row: [Child]) -> Team fails Foul | Miscounted {
  claim succeeds == any ball in 0..row.size { can_follow(before, Team { row, ball }) }
  claim if succeeds { result.row == row and can_follow(before, result) }
  claim if fails Miscounted {} { row.size != before.row.size or has_repeat(row) }
  claim if fails :ball_left_behind { not row.has(before.carrier()) }
  claim if fails :two_swaps { row.count(child => not before.row.has(child)) > 1 }
  claim if fails :not_a_word { not is_word(spell(row)) }
  claim if fails :same_word { spell(row) == before.word() }
  claim if fails :out_of_reach {
    is_word(spell(row))
      and row.find(before.carrier()) is some(ball)
      and not is_in_reach(before, ball)
  }

  if row.size != before.row.size or has_repeat(row) { fail Miscounted {} }
  ball = row.find(before.carrier()) else fail Foul.ball_left_behind
  if row.count(child => not before.row.has(child)) > 1 { fail Foul.two_swaps }
  if not is_word(spell(row)) { fail Foul.not_a_word }
  if spell(row) == before.word() { fail Foul.same_word }
  if not is_in_reach(before, ball) { fail Foul.out_of_reach }
  Team { row, ball }
}

// Nobody in the team who wears this letter is left out of the row, apart from the ball's child.
spec fn is_used_up(team: Team, row: [Child], letter: Letter) -> Bool {
  every player in team.row {
    player.letter != letter or player == team.carrier() or row.has(player)
  }
}

// Finds children to spell the word, with the ball at the given place. It calls on a bystander only
// when the team has nobody left with the letter. Whether the row may run on is for `line_up` to
// say.
pub fn cast(team: Team, word: Str, ball: Int) -> List<Child> {
  claim result.map(child => child.letter) == letters_of(word)
  claim not has_repeat(result)
  claim if result.get(ball)?.letter == team.carrier().letter { result[ball] == team.carrier() }
  claim every place, child in result { child != team.carrier() or place == ball }
  claim every child in result {
    team.row.has(child) or is_used_up(team, result, child.letter)
  }

  carrier = team.carrier()
  var row = List<Child>()
  for place, letter in letters_of(word) {
    // The claims above hold of the row so far.
    invariant row.size == place
    invariant every i in 0..place { row[i].letter == letters_of(word)[i] }
    invariant every i in 0..place {
      (row[i] == carrier) == (i == ball and row[i].letter == carrier.letter)
    }

    invariant every later in 0..place {
      every earlier in 0..later { row[earlier] != row[later] }
    }

    invariant every child in row { team.row.has(child) or is_used_up(team, row, child.letter) }

    if place == ball and letter == carrier.letter {
      row.push(carrier)
    } else {
      player = team.row.first_where(it => it.letter == letter and it != carrier and not row.has(it))
      row.push(player else newcomer(letter, copy team.row + copy row))
    }
  }

  row
}

// The first thing that's wrong with the row's word, whichever children were to wear its letters.
pub fn foul_in(team: Team, row: [Child]) -> Foul? {
  require row.size == team.row.size
  claim (result is none) == any fair: Team { can_follow(team, fair) and fair.word() == spell(row) }
  claim if result is some(foul) { is_true_of(foul, team, row) }

  proof no_fair_row_spells_a_foul(team, row)
  ball = best_place_for_the_ball(team, row) else return :ball_left_behind
  best = cast(team, spell(row), ball)
  proof no_children_spell_it_better(team, row, best, ball)
  _ = line_up(team, best) catch failure {
    prove failure is Foul(it) and is_true_of(it, team, row)
    Foul(foul) = failure else never  // A cast is never miscounted.
    return foul
  }

  none
}

// A place in the row that has the ball's letter, and is in reach if any such place is.
fn best_place_for_the_ball(team: Team, row: [Child]) -> Int? {
  letter = team.carrier().letter
  anywhere = try row.find_where(child => child.letter == letter)
  places = List.filled_by(row.size, place => place)
  places.find_where(it => row[it].letter == letter and is_in_reach(team, it)) else anywhere
}

spec fn is_true_of(foul: Foul, team: Team, row: [Child]) -> Bool {
  match foul {
    :ball_left_behind => every child in row { child.letter != team.carrier().letter }
    :two_swaps => every other: List<Child> {
      if spell(other) == spell(row) and not has_repeat(other) {
        other.count(child => not team.row.has(child)) > 1
      }
    }
    :not_a_word => not is_word(spell(row))
    :same_word => spell(row) == team.word()
    :out_of_reach => is_word(spell(row)) and every place, child in row {
      child.letter != team.carrier().letter or place < team.ball - 2 or place > team.ball + 2
    }
  }
}

// The fair row may follow the team itself, or other children in the same shirts.
pub proof fn a_cast_is_fair_if_any_row_is(team: Team, twin: Team, fair: Team) {
  require twin == team or (team.is_twin(twin) and team.row.all_distinct(child => child))
  require can_follow(twin, fair)
  claim if cast(team, fair.word(), fair.ball) returns row {
    spell(row) == fair.word() and can_follow(team, Team { row, ball: fair.ball })
  }

  if cast(team, fair.word(), fair.ball) returns row {
    no_row_has_fewer_bystanders(team, row, twin, fair.row)
  }
}
