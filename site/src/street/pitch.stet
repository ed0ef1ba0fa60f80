// The children in the road, and the controls that move them.
import ../play
import ../rules/parting { Side }
import ./child { Ball, Figure }

pub view Pitch() {
  <div class="pitch" id="pitch" style.--columns={play.team.row.size}>
    for place, child in play.team.row key child {
      lane = play.jumps.sides[place]?.name else "road"
      <button
        class="plain player"
        class.carrier={place == play.team.ball}
        aria-label={child.shirt()}
        data-lane={lane}
        style.--column={place}
        on.click={play.cross(place)}
      >
        <span class="body"><Figure child={child}/></span>
        if place == play.team.ball { <span class="ball"><Ball/></span> }
      </button>
    }
    if play.phase == :parting { <Arrows/> }
  </div>
}

// The keyboard has ↑ and ↓ for these, so Tab passes them by.
view Arrows() {
  for place, child in play.team.row key place {
    for side in Side.all {
      if play.jumps.sides[place] == side { continue }
      <button
        class="plain arrow"
        tabindex="-1"
        aria-label="{child.shirt()} in place {place + 1} to the {side.name} pavement"
        data-lane={side.name}
        style.--column={place}
        on.click={play.jump(place, side)}
      >
        <svg viewBox="0 0 30 30" aria-hidden="true"><path d="M8 15L15 8L22 15M15 9V23"/></svg>
      </button>
    }
  }
}
