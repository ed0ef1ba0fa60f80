// A new word that's still being put together. It may break any rule until it's played.
import ../rules/lineup { a_cast_is_fair_if_any_row_is, can_follow, cast, line_up }
import ../rules/team { Child, Letter, Team, a_word_has_its_rows_letters, newcomer, spell }

// What the claims here mean, and their longer proofs.
part proofs/huddle

pub type Huddle {
  pub readonly team: Team,
  pub readonly spots: List<Child?>,
  // An empty spot that the player has picked for the next child.
  chosen: Int? = none,
  // Where a tap or a drag put the ball's child, for as long as they stand there.
  placed: Int? = none,
}
  claim @spots.size == @team.row.size
  claim if @chosen is some(place) { 0 <= place < @spots.size and @spots[place] is none }
  claim if @placed is some(place) { has_ball_at(@team, @spots, place) }
  claim is_fair_if_it_can_be(@team, @spots)

pub fn Huddle.new(team: Team) -> Huddle { Huddle { team, spots: List.filled(team.row.size, none) } }

// The children as Nan lines them up, so nobody has been placed by the player.
pub fn Huddle.as_shown(team: Team, next: Team) -> Huddle {
  require is_fair(team, next.row)

  Huddle { team, spots: next.row.map(child => some(child)) }
}

fn Huddle.children(self) -> List<Child> { @spots.filter_map(spot => spot) }

pub fn Huddle.is_started(self) -> Bool { not @children().is_empty() }

pub fn Huddle.bystanders(self) -> List<Child> {
  @children().filter(child => not @team.row.has(child))
}

pub fn Huddle.place_of(self, child: Child) -> Int? { @spots.find_where(spot => spot == child) }

// Where the next child will run to.
pub fn Huddle.cursor(self) -> Int? {
  claim match result {
    some(place) => 0 <= place < @spots.size and @spots[place] is none
    none => every spot in @spots { spot is not none }
  }

  if @chosen is none { @spots.find_where(spot => spot is none) } else { @chosen }
}

// The letters so far, as in "__H_R".
pub fn Huddle.pattern(self) -> Text { @spots.map(spot => spot?.shirt() else "_").join("") }

// The row, once every spot is taken.
fn full_row(spots: [Child?]) -> List<Child>? {
  claim (result is none) == any spot in spots { spot is none }
  claim if result is some(row) {
    row.size == spots.size and every i, child in row { spots[i] == child }
  }

  if spots.any(spot => spot is none) { none } else { spots.filter_map(spot => spot) }
}

pub fn Huddle.finished(self) -> List<Child>? { full_row(@spots) }

// Whoever is next to be picked from the crowd for this letter.
pub fn Huddle.bystander(self, letter: Letter) -> Child { newcomer(letter, @team.row + @children()) }

pub fn Huddle.choose(edit self, place: Int) {
  if @spots[place] is none { @chosen = place }
}

// Anyone who's there already changes places with the child.
pub fn Huddle.put(edit self, child: Child, place: Int) {
  claim @spots[place]?.letter == child.letter
  claim if child == @team.carrier() { @holds_the_ball_at(place) }
  spec is_ball_left_alone = old (child != @team.carrier() and @spots[place] != @team.carrier())
  claim if is_ball_left_alone and old @placed is some(ball) { @holds_the_ball_at(ball) }

  is_ball_moved = child == @team.carrier() or @spots[place] == @team.carrier()
  from = @place_of(child)
  if from is some(other) { @spots.swap(other, place) } else { @spots[place] = child }
  if is_ball_moved {
    @placed = if child == @team.carrier() { place } else { from }
  }

  @chosen = none
  if full_row(@spots) is some(row) and not is_fair(@team, row) {
    @spots = recast(@team, @spots, @placed)
    @placed = still_placed(@team, @spots, @placed)
  }
}

pub fn Huddle.send_back(edit self, child: Child) {
  if @place_of(child) is some(place) { @spots[place] = none }
  if child == @team.carrier() { @placed = none }
}

// Sends back the child before the cursor, as Backspace would, or else the last one.
pub fn Huddle.recall_last(edit self) {
  before_cursor = @spots[..@cursor() else @spots.size].filter_map(spot => spot)
  @send_back(before_cursor.last() else (@children().last() else return))
  @chosen = none
}

pub fn Huddle.add(edit self, child: Child) {
  claim if old @place_of(child) is none { @has_gained(child.letter, old self) }

  @put(child, @cursor() else return)
}

pub fn Huddle.type_letter(edit self, letter: Letter) {
  claim @has_gained(letter, old self)
  claim if old @placed is some(ball) { @holds_the_ball_at(ball) }
  claim if old @cursor() is not none { is_ball_settled(@team, @spots, old @placed) }

  place = @cursor() else return
  waiting = @team.row.first_where(child => child.letter == letter and @place_of(child) is none)
  @spots[place] = waiting else @bystander(letter)
  @chosen = none
  @spots = recast(@team, @spots, @placed)
  @placed = still_placed(@team, @spots, @placed)
}

// If the word is Nan's, the ball goes where she says, unless its child has been placed by hand.
pub fn Huddle.heed(edit self, clue: Team) {
  spec is_hers = old @finished() is some(row) and spell(row) == clue.word()
  claim every place, spot in @spots { spot?.letter == (old @spots)[place]?.letter }
  claim if old @placed is not none or not is_hers { identical(self, old self) }
  claim if old @placed is none and is_hers and can_follow(@team, clue) {
    has_ball_at(@team, @spots, clue.ball)
  }

  row = @finished() else return
  if @placed is none and spell(row) == clue.word() and row[clue.ball] != @team.carrier() {
    @spots = recast(@team, @spots, clue.ball)
  }
}

fn is_fair(team: Team, row: [Child]) -> Bool {
  claim result == any ball in 0..row.size { can_follow(team, Team { row, ball }) }

  _ = line_up(team, row) catch _ { return false }
  true
}

// A word doesn't say which of two children with the same letter stands where. So this finds a fair
// way to spell a finished word, and leaves the spots as they are if there's none.
fn recast(team: Team, spots: [Child?], wanted: Int?) -> List<Child?> {
  require if wanted is some(place) { 0 <= place < spots.size }
  claim result.size == spots.size
  claim every place, spot in result { spot?.letter == spots[place]?.letter }
  claim is_fair_if_it_can_be(team, result)
  claim is_ball_settled(team, result, wanted)
  claim if full_row(spots) is none { result == spots }

  drafted = full_row(spots) else return spots
  ball = place_for_the_ball(team, spell(drafted), wanted) else return spots
  row = cast(team, spell(drafted), ball)
  proof a_fair_cast_fills_the_spots(team, drafted, row, ball)
  row.map(child => some(child))
}

// Where it's `wanted` if the word is fair that way, or else as far forward as it may go.
fn place_for_the_ball(team: Team, word: Str, wanted: Int?) -> Int? {
  claim if result is some(ball) {
    0 <= ball < word.size and is_fair(team, cast(team, word, ball))
  }

  claim every fair: Team {
    if can_follow(team, fair) and fair.word() == word {
      result is some(ball) and (ball == wanted or (fair.ball != wanted and fair.ball <= ball))
    }
  }

  proof a_cast_is_fair_wherever_a_row_is(team, word)
  rows = List.filled_by(word.size, place => cast(team, word, place))
  if wanted is some(place) and is_fair(team, rows[place]) { return place }
  rows.find_last_where(row => is_fair(team, row))
}

// A ball's child whom `recast` has moved no longer counts as placed by hand.
fn still_placed(team: Team, spots: [Child?], placed: Int?) -> Int? {
  claim if result is some(place) { placed == place and has_ball_at(team, spots, place) }

  if spots[try placed] == team.carrier() { placed } else { none }
}
