// A new word that's still being put together. It may break any rule until it's played.
import ../rules/lineup { a_cast_is_fair_if_any_row_is, can_follow, cast, line_up }
import ../rules/team { Child, Letter, Team, a_word_has_its_rows_letters, newcomer, spell }

pub type Huddle {
  pub readonly team: Team,
  pub readonly spots: List<Child?>,
  // An empty spot that the player has picked for the next child.
  chosen: Int? = none,
  // Where a tap or a drag put the ball's child, for as long as they stand there.
  placed: Int? = none,
}
  claim @spots.size == @team.row.size
  claim if @chosen is some(place) { 0 <= place < @spots.size and @spots[place] is none }
  claim if @placed is some(place) { has_ball_at(@team, @spots, place) }
  claim is_fair_if_it_can_be(@team, @spots)

pub fn Huddle.new(team: Team) -> Huddle { Huddle { team, spots: List.filled(team.row.size, none) } }

// The children as Nan lines them up, so nobody has been placed by the player.
pub fn Huddle.as_shown(team: Team, next: Team) -> Huddle {
  var huddle = Huddle(team)
  for place, child in next.row { huddle.put(child, place) }
  huddle.placed = none
  huddle
}

fn Huddle.children(self) -> List<Child> { @spots.filter_map(spot => spot) }

pub fn Huddle.is_started(self) -> Bool { not @children().is_empty() }

pub fn Huddle.bystanders(self) -> List<Child> {
  @children().filter(child => not @team.row.has(child))
}

pub fn Huddle.place_of(self, child: Child) -> Int? { @spots.find_where(spot => spot == child) }

// Where the next child will run to.
pub fn Huddle.cursor(self) -> Int? {
  claim match result {
    some(place) => 0 <= place < @spots.size and @spots[place] is none
    none => every spot in @spots { spot is not none }
  }

  if @chosen is none { @spots.find_where(spot => spot is none) } else { @chosen }
}

// The letters so far, as in "__H_R".
pub fn Huddle.pattern(self) -> Text { @spots.map(spot => spot?.shirt() else "_").join("") }

// The row, once every spot is taken.
fn full_row(spots: [Child?]) -> List<Child>? {
  claim (result is none) == any spot in spots { spot is none }
  claim if result is some(row) {
    row.size == spots.size and every i, child in row { spots[i] == child }
  }

  if spots.any(spot => spot is none) { none } else { spots.filter_map(spot => spot) }
}

pub fn Huddle.finished(self) -> List<Child>? { full_row(@spots) }

// Whoever is next to be picked from the crowd for this letter.
pub fn Huddle.bystander(self, letter: Letter) -> Child { newcomer(letter, @team.row + @children()) }

pub fn Huddle.choose(edit self, place: Int) {
  if @spots[place] is none { @chosen = place }
}

// Anyone who's there already changes places with the child.
pub fn Huddle.put(edit self, child: Child, place: Int) {
  claim @spots[place]?.letter == child.letter
  claim if child == @team.carrier() { @holds_the_ball_at(place) }
  spec is_ball_left_alone = old (child != @team.carrier() and @spots[place] != @team.carrier())
  claim if is_ball_left_alone and old @placed is some(ball) { @holds_the_ball_at(ball) }

  is_ball_moved = child == @team.carrier() or @spots[place] == @team.carrier()
  from = @place_of(child)
  if from is some(other) { @spots.swap(other, place) } else { @spots[place] = child }
  if is_ball_moved {
    @placed = if child == @team.carrier() { place } else { from }
  }

  @chosen = none
  if full_row(@spots) is some(row) and not is_fair(@team, row) {
    recast(@team, edit @spots, edit @placed)
  }
}

pub fn Huddle.send_back(edit self, child: Child) {
  if @place_of(child) is some(place) { @spots[place] = none }
  if child == @team.carrier() { @placed = none }
}

// Sends back the child before the cursor, as Backspace would, or else the last one.
pub fn Huddle.recall_last(edit self) {
  before_cursor = @spots[..@cursor() else @spots.size].filter_map(spot => spot)
  @send_back(before_cursor.last() else (@children().last() else return))
  @chosen = none
}

// The letter has gone where the cursor was, and every other letter has stayed where it was.
spec fn Huddle.has_gained(self, letter: Letter, before: Huddle) -> Bool {
  @team == before.team and every place, spot in @spots {
    spot?.letter
      == if before.cursor() == place { some(letter) } else { before.spots[place]?.letter }
  }
}

// A finished word is only refused if no fair row spells it.
spec fn is_fair_if_it_can_be(team: Team, spots: [Child?]) -> Bool {
  row = full_row(spots) else return true
  every other: Team {
    if can_follow(team, other) and other.word() == spell(row) {
      any ball in 0..row.size { can_follow(team, Team { row, ball }) }
    }
  }
}

spec fn has_ball_at(team: Team, spots: [Child?], place: Int) -> Bool {
  0 <= place < spots.size and spots[place] == team.carrier()
}

// The word is finished, and some fair row spells it with the ball in this place.
spec fn ball_may_go(team: Team, spots: [Child?], place: Int) -> Bool {
  full_row(spots) is some(row) and any fair: Team {
    can_follow(team, fair) and fair.word() == spell(row) and fair.ball == place
  }
}

// The ball's child is still placed there, unless the finished word isn't fair that way.
spec fn Huddle.holds_the_ball_at(self, place: Int) -> Bool {
  @placed == place or (@finished() is not none and not ball_may_go(@team, @spots, place))
}

// The ball is where it's wanted if the word is fair that way, or else as far forward as it may go.
spec fn is_ball_settled(team: Team, spots: [Child?], wanted: Int?) -> Bool {
  if wanted is some(place) and ball_may_go(team, spots, place) {
    return has_ball_at(team, spots, place)
  }

  every place in 0..spots.size {
    if ball_may_go(team, spots, place) {
      any ball in place..spots.size { has_ball_at(team, spots, ball) }
    }
  }
}

pub fn Huddle.add(edit self, child: Child) {
  claim if old @place_of(child) is none { @has_gained(child.letter, old self) }

  @put(child, @cursor() else return)
}

pub fn Huddle.type_letter(edit self, letter: Letter) {
  claim @has_gained(letter, old self)
  claim if old @placed is some(ball) { @holds_the_ball_at(ball) }
  claim if old @cursor() is not none { is_ball_settled(@team, @spots, old @placed) }

  place = @cursor() else return
  waiting = @team.row.first_where(child => child.letter == letter and @place_of(child) is none)
  @spots[place] = waiting else @bystander(letter)
  @chosen = none
  recast(@team, edit @spots, edit @placed)
}

// If the word is Nan's, the ball goes where she says, unless its child has been placed by hand.
pub fn Huddle.heed(edit self, clue: Team) {
  spec is_hers = old @finished() is some(row) and spell(row) == clue.word()
  claim every place, spot in @spots { spot?.letter == (old @spots)[place]?.letter }
  claim if old @placed is not none or not is_hers { identical(self, old self) }
  claim if old @placed is none and is_hers and can_follow(@team, clue) {
    has_ball_at(@team, @spots, clue.ball)
  }

  row = @finished() else return
  if @placed is none and spell(row) == clue.word() and row[clue.ball] != @team.carrier() {
    var wanted: Int? = clue.ball
    recast(@team, edit @spots, edit wanted)
  }
}

fn is_fair(team: Team, row: [Child]) -> Bool {
  claim result == any ball in 0..row.size { can_follow(team, Team { row, ball }) }

  _ = line_up(team, row) catch _ { return false }
  true
}

// A word doesn't say which of two children with the same letter stands where. So this looks for a
// fair way to spell a finished word. If that can't have the ball where it's `wanted`, that place is
// given up, and the ball goes as far forward as it can.
fn recast(team: Team, edit spots: List<Child?>, edit wanted: Int?) {
  require if wanted is some(place) { 0 <= place < spots.size }
  claim every place, spot in spots { spot?.letter == (old spots)[place]?.letter }
  claim is_fair_if_it_can_be(team, spots)
  claim is_ball_settled(team, spots, old wanted)
  claim if old wanted is some(place) and ball_may_go(team, spots, place) { wanted == place }
  claim if full_row(old spots) is none { wanted == old wanted }
  claim if wanted is some(place) {
    old wanted == place and (spots == old spots or has_ball_at(team, spots, place))
  }

  drafted = full_row(spots) else return
  word = spell(drafted)
  proof a_word_has_its_rows_letters(drafted)
  rows = List.filled_by(word.size, place => cast(team, word, place))
  prove every row in rows { spell(row) == word }
  prove every other: Team {
    if can_follow(team, other) and other.word() == word {
      can_follow(team, Team { row: rows[other.ball], ball: other.ball })
    }
  } by {
    a_cast_is_fair_if_any_row_is(team, team, other)
  }

  forward = rows.find_last_where(it => is_fair(team, it)) else {
    // Stating this keeps the proof short.
    prove every other: Team { not can_follow(team, other) or other.word() != word }
    return
  }

  prove every place, it in rows {
    if is_fair(team, it) { can_follow(team, Team { row: it, ball: place }) }
  }

  if wanted is some(place) and not is_fair(team, rows[place]) { wanted = none }
  ball = wanted else forward
  row = rows[ball]
  spots = row.map(child => some(child))
  prove full_row(spots) == row  // So does this.
  prove has_ball_at(team, spots, ball)
  prove every place in 0..spots.size {
    ball_may_go(team, spots, place) == is_fair(team, rows[place])
  }
}
