// The match that's being played, and everything that a player can do to it.
import ./drafts/jumps { Jumps }
import ./rules/fixtures { Fixture }
import ./rules/game { Game }
import ./rules/parting { Side, is_parting }

pub var fixture = Fixture.heart
pub var game = Game(@fixture.kick_off())
pub var jumps = Jumps(@game.team().row)

pub live phase = @game.phase()
pub live team = @game.team()

pub live is_ready =
  @phase == :parting and @jumps.finished() is some(sides) and is_parting(@team.row, sides)

pub live has_draft = @jumps.is_started()
pub live can_take_back = @has_draft or @game.cars_passed() > 0

pub fn clear_draft() { @jumps = Jumps(@team.row) }

pub fn jump(place: Int, side: Side) { @jumps.send(place, side) }

pub fn jump_next(side: Side) {
  if @phase == :parting { @jumps.send_next(side) }
}

pub fn cross(place: Int) {
  if @phase == :parting { @jumps.cross(place) }
}

pub fn recall_last() { @jumps.recall_last() }

// Plays the move that has been drafted.
pub fn confirm() {
  if @game.part(@jumps.finished() else return) { clear_draft() }
}

// A move that's half made is taken back before any that has been played.
pub fn take_back() {
  if not @has_draft { @game.take_back() }
  clear_draft()
}
