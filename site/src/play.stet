// Everything that a player can do in the open match, and the move that they're drafting.
import ./current_match { current_match }
import ./drafts/huddle { Huddle }
import ./drafts/jumps { Jumps }
import ./rules/game { Evening, Game, Move }
import ./rules/parting { Side, can_part }
import ./rules/team { Child, Letter, Team }
import ./sound
import ./story/hint { Hint, hint_for }

pub live current = current_match(on.show: start_the_move_afresh())
pub live season = @current.season
pub live billing = @current.billing
pub live occasion = @current.occasion
pub live game = @current.game

pub var jumps = Jumps(@game.team().row)
pub var huddle = Huddle(@game.team())

pub var is_car_passing = false
pub var offered_hint: Hint? = none

pub live phase = @game.phase()
pub live team = @game.team()
pub live is_winter = @game.evening == :winter
pub live is_stuck = @phase == :parting and not can_part(@team.row)
pub live is_ready = drafted_move() is some(move) and @game.allows(move)
pub live has_draft = @jumps.is_started() or @huddle.is_started()
pub live can_take_back = @has_draft or @game.cars_passed() > 0

// The match is the one that's billed, which a save relies on, and the drafts are for its latest
// team.
tested claim @game.teams[0] == Team(@billing.word)
tested claim @jumps.row == @team.row and @huddle.team == @team

// The match on the screen is the one that's saved, whichever tab saved it.
tested claim @game == @season.game(@occasion)

// If it can be played here, everyday words can win it from the kick-off before its last car.
tested claim @billing.par < @game.evening.cars or @current.needs_reloading

// Only the draft for the current phase ever has anything in it.
tested claim if @jumps.is_started() { @phase == :parting }
tested claim if @huddle.is_started() { @phase == :running_on }

// A car takes its time, unless the player is ready to get on.
task see_the_car_off {
  run while @is_car_passing
  restart on @has_draft

  if not @has_draft { await sleep(3.4s) }
  @is_car_passing = false
}

// While Nan's clue is showing, her word has the ball where she says, however it was made.
task heed_nan {
  run while @offered_hint is some(:run_on(clue, _))
  restart on @huddle

  @huddle.heed(clue)
}

fn drafted_move() -> Move? {
  if @jumps.finished() is some(sides) { :part(sides) } else { :run_on(try @huddle.finished()) }
}

pub fn clear_draft() {
  @jumps = Jumps(@team.row)
  @huddle = Huddle(@team)
}

pub fn jump(place: Int, side: Side) {
  if @phase == :parting { @jumps.send(place, side) }
}

pub fn jump_next(side: Side) {
  if @phase == :parting { @jumps.send_next(side) }
}

pub fn type_letter(letter: Letter) {
  if @phase == :running_on { @huddle.type_letter(letter) }
}

pub fn choose_spot(place: Int) { @huddle.choose(place) }

pub fn tap(child: Child) {
  match @phase {
    :parting => @jumps.cross(@team.row.find(child) else return)
    :running_on if @huddle.place_of(child) is none => @huddle.add(child)
    :running_on => @huddle.send_back(child)
    :won | :dusk => return
  }
}

// Puts a child down on a pavement, or else at a place in the road.
pub fn drop(child: Child, side: Side?, place: Int) {
  match @phase {
    :parting => @jumps.send(@team.row.find(child) else return, side)
    :running_on if side is none => @huddle.put(child, place)
    :running_on => @huddle.send_back(child)
    :won | :dusk => return
  }
}

pub fn recall_last() {
  @jumps.recall_last()
  @huddle.recall_last()
}

fn start_the_move_afresh() {
  clear_draft()
  @is_car_passing = false
  @offered_hint = none
}

// Plays the move that has been drafted.
pub fn confirm() {
  move = drafted_move() else return
  var later = copy @game
  if not (later.play(move) and @current.change_to(later)) { return }
  @is_car_passing = move is :part(_)
  sound.announce(@phase)
}

// A move that's half made is taken back before any that has been played.
pub fn take_back() {
  if @has_draft { return start_the_move_afresh() }
  var earlier = copy @game
  earlier.take_back()
  _ = @current.change_to(earlier)
}

pub fn start_again() {
  _ = @current.change_to(Game(@billing.word, evening: @game.evening))
}

// This isn't a move, so a parting that's half made stays as it is.
pub fn choose_evening(evening: Evening) {
  var changed = copy @game
  drafted = @jumps
  if changed.choose_evening(evening, @billing.par) and @current.change_to(changed) {
    @jumps = drafted
  }
}

pub fn toggle_hint() {
  @offered_hint = if @offered_hint is none { hint_for(@game) } else { none }
}

// A hinted move is only drafted, so that the player still gets to play it.
pub fn follow_hint() {
  match @offered_hint.take() else return {
    :part(sides) => for place, side in sides { @jumps.send(place, side) }
    :run_on(next, _) => @huddle = Huddle.as_shown(@team, next)
    :go_back(earlier) => _ = @current.change_to(earlier)
  }
}
