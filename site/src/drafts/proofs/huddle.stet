part of huddle

// The letter has gone where the cursor was, and every other letter has stayed where it was.
spec fn Huddle.has_gained(self, letter: Letter, before: Huddle) -> Bool {
  @team == before.team and every place, spot in @spots {
    spot?.letter
      == if before.cursor() == place { some(letter) } else { before.spots[place]?.letter }
  }
}

// A finished word is only refused if no fair row spells it.
spec fn is_fair_if_it_can_be(team: Team, spots: [Child?]) -> Bool {
  row = full_row(spots) else return true
  every other: Team {
    if can_follow(team, other) and other.word() == spell(row) {
      any ball in 0..row.size { can_follow(team, Team { row, ball }) }
    }
  }
}

spec fn has_ball_at(team: Team, spots: [Child?], place: Int) -> Bool {
  0 <= place < spots.size and spots[place] == team.carrier()
}

// The word is finished, and some fair row spells it with the ball in this place.
spec fn ball_may_go(team: Team, spots: [Child?], place: Int) -> Bool {
  full_row(spots) is some(row) and any fair: Team {
    can_follow(team, fair) and fair.word() == spell(row) and fair.ball == place
  }
}

// The ball's child is still placed there, unless the finished word isn't fair that way.
spec fn Huddle.holds_the_ball_at(self, place: Int) -> Bool {
  @placed == place or (@finished() is not none and not ball_may_go(@team, @spots, place))
}

// The ball is where it's wanted if the word is fair that way, or else as far forward as it may go.
spec fn is_ball_settled(team: Team, spots: [Child?], wanted: Int?) -> Bool {
  if wanted is some(place) and ball_may_go(team, spots, place) {
    return has_ball_at(team, spots, place)
  }

  every place in 0..spots.size {
    if ball_may_go(team, spots, place) {
      any ball in place..spots.size { has_ball_at(team, spots, ball) }
    }
  }
}

// So only one row need be tried for each place that the ball might have.
proof fn a_cast_is_fair_wherever_a_row_is(team: Team, word: Str) {
  claim every fair: Team {
    if can_follow(team, fair) and fair.word() == word and cast(team, word, fair.ball) returns row {
      can_follow(team, Team { row, ball: fair.ball })
    }
  }

  prove every fair: Team {
    if can_follow(team, fair) and fair.word() == word and cast(team, word, fair.ball) returns row {
      can_follow(team, Team { row, ball: fair.ball })
    }
  } by {
    a_cast_is_fair_if_any_row_is(team, team, fair)
  }
}

// Spots that are filled from a fair cast read back as the same word, with the ball where it was
// cast.
proof fn a_fair_cast_fills_the_spots(team: Team, drafted: [Child], row: [Child], ball: Int) {
  require row == cast(team, spell(drafted), ball) and is_fair(team, row)
  claim full_row(row.map(child => some(child))) == row
  claim spell(row) == spell(drafted) and can_follow(team, Team { row, ball })
}
