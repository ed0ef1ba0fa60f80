// Picking a child up with the pointer, and putting them down somewhere else.
import page
import extra/sortable/dragging
import ../play
import ../rules/parting { Side }
import ../rules/team { Child }

// `across` and `down` are fractions of the pitch, which reaches from one pavement to the other.
pub data Held { child: Child, across: F64, down: F64 }

pub var held: Held? = none

live drag = dragging.drag<Child>(
  on.lift: hold(value),
  on.follow: if @held is some(it) { hold(it.child) },
  on.drop: put_down(),
  on.cancel: @held = none,
)

// The keys still work during a drag, and may change the team.
task let_go_after_a_move {
  restart on play.game

  @drag.stop()
  @held = none
}

pub fn begin(child: Child, event: PointerEvent) {
  @drag.begin(child, event.handle, on_handle: true)
}

fn hold(child: Child) {
  pitch = page.rect("#pitch") else return
  across = (@drag.pointer.x - pitch.x) / pitch.width
  down = (@drag.pointer.y - pitch.y) / pitch.height
  @held = Held { child, across, down }
}

fn put_down() {
  Held { child, across, down } = @held.take() else return
  side: Side? = if down < 0.15 { :far } else if down > 0.62 { :near } else { none }
  places = play.team.row.size
  play.drop(child, side, (across * F64(places)).floor().to_int_clamped(0, places - 1))
}
