// A new word that's still being put together. It may break any rule until it's played.
import ../rules/lineup { a_cast_is_fair_if_any_row_is, can_follow, cast, line_up }
import ../rules/team { Child, Letter, Team, a_word_has_its_rows_letters, newcomer, spell }

pub type Huddle {
  pub readonly team: Team,
  pub readonly spots: List<Child?>,
  // An empty spot that the player has picked for the next child.
  chosen: Int? = none,
}
  claim @spots.size == @team.row.size
  claim if @chosen is some(place) { 0 <= place < @spots.size and @spots[place] is none }
  claim is_fair_if_it_can_be(@team, @spots)

pub fn Huddle.new(team: Team) -> Huddle { Huddle { team, spots: List.filled(team.row.size, none) } }

fn Huddle.children(self) -> List<Child> { @spots.filter_map(spot => spot) }

pub fn Huddle.is_started(self) -> Bool { not @children().is_empty() }

pub fn Huddle.bystanders(self) -> List<Child> {
  @children().filter(child => not @team.row.has(child))
}

pub fn Huddle.place_of(self, child: Child) -> Int? { @spots.find_where(spot => spot == child) }

// Where the next child will run to.
pub fn Huddle.cursor(self) -> Int? {
  claim match result {
    some(place) => 0 <= place < @spots.size and @spots[place] is none
    none => every spot in @spots { spot is not none }
  }

  if @chosen is none { @spots.find_where(spot => spot is none) } else { @chosen }
}

// The letters so far, as in "__H_R".
pub fn Huddle.pattern(self) -> Text { @spots.map(spot => spot?.shirt() else "_").join("") }

// The row, once every spot is taken.
fn full_row(spots: [Child?]) -> List<Child>? {
  claim (result is none) == any spot in spots { spot is none }
  claim if result is some(row) {
    row.size == spots.size and every i, child in row { spots[i] == child }
  }

  if spots.any(spot => spot is none) { none } else { spots.filter_map(spot => spot) }
}

pub fn Huddle.finished(self) -> List<Child>? { full_row(@spots) }

// Whoever is next to be picked from the crowd for this letter.
pub fn Huddle.bystander(self, letter: Letter) -> Child { newcomer(letter, @team.row + @children()) }

pub fn Huddle.choose(edit self, place: Int) {
  if @spots[place] is none { @chosen = place }
}

// Anyone who's there already changes places with the child.
pub fn Huddle.put(edit self, child: Child, place: Int) {
  claim @spots[place]?.letter == child.letter

  if @place_of(child) is some(from) { @spots.swap(from, place) } else { @spots[place] = child }
  @chosen = none
  if full_row(@spots) is some(row) and not is_fair(@team, row) { recast(@team, edit @spots) }
}

pub fn Huddle.send_back(edit self, child: Child) {
  if @place_of(child) is some(place) { @spots[place] = none }
}

// Sends back the child before the cursor, as Backspace would, or else the last one.
pub fn Huddle.recall_last(edit self) {
  before_cursor = @spots[..@cursor() else @spots.size].filter_map(spot => spot)
  @send_back(before_cursor.last() else (@children().last() else return))
  @chosen = none
}

// The letter has gone where the cursor was, and every other letter has stayed where it was.
spec fn Huddle.has_gained(self, letter: Letter, before: Huddle) -> Bool {
  @team == before.team and every place, spot in @spots {
    spot?.letter
      == if before.cursor() == place { some(letter) } else { before.spots[place]?.letter }
  }
}

// A finished word is only refused if no fair row spells it.
spec fn is_fair_if_it_can_be(team: Team, spots: [Child?]) -> Bool {
  row = full_row(spots) else return true
  every other: Team {
    if can_follow(team, other) and other.word() == spell(row) {
      any ball in 0..row.size { can_follow(team, Team { row, ball }) }
    }
  }
}

pub fn Huddle.add(edit self, child: Child) {
  claim if old @place_of(child) is none { @has_gained(child.letter, old self) }

  @put(child, @cursor() else return)
}

pub fn Huddle.type_letter(edit self, letter: Letter) {
  claim @has_gained(letter, old self)

  place = @cursor() else return
  waiting = @team.row.first_where(child => child.letter == letter and @place_of(child) is none)
  @put(waiting else @bystander(letter), place)
  recast(@team, edit @spots)
}

fn is_fair(team: Team, row: [Child]) -> Bool {
  claim result == any ball in 0..row.size { can_follow(team, Team { row, ball }) }

  _ = line_up(team, row) catch _ { return false }
  true
}

// A word doesn't say which of two children with the same letter stands where. So this looks for a
// fair way to spell a finished word, with the ball as far forward as it can be.
fn recast(team: Team, edit spots: List<Child?>) {
  claim every place, spot in spots { spot?.letter == (old spots)[place]?.letter }
  claim is_fair_if_it_can_be(team, spots)

  drafted = full_row(spots) else return
  word = spell(drafted)
  proof a_word_has_its_rows_letters(drafted)
  rows = List.filled_by(word.size, ball => cast(team, word, ball))
  prove every row in rows { spell(row) == word }
  prove every other: Team {
    if can_follow(team, other) and other.word() == word {
      can_follow(team, Team { row: rows[other.ball], ball: other.ball })
    }
  } by {
    a_cast_is_fair_if_any_row_is(team, team, other)
  }

  row = rows.last_where(it => is_fair(team, it)) else {
    // Stating this keeps the proof short.
    prove every other: Team { not can_follow(team, other) or other.word() != word }
    return
  }

  spots = row.map(child => some(child))
  prove full_row(spots) == row  // So does this.
}
