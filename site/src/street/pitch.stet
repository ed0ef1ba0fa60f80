// The children in the road, and the controls that move them.
import ../play
import ../rules/lineup { is_in_reach }
import ../rules/parting { Side }
import ../rules/team { Child }
import ./carrying
import ./child { Ball, Figure }

// Where a child is standing. With no side, that's in the road.
type Stand { side: Side?, column: Int }

fn stand_of(child: Child) -> Stand {
  if play.huddle.place_of(child) is some(column) { return Stand { side: none, column } }
  column = play.team.row.find(child) else return Stand { side: :near, column: 0 }
  if play.phase == :running_on and play.game.partings.last() is some(sides) {
    Stand { side: sides[column], column }
  } else {
    Stand { side: play.jumps.sides[column], column }
  }
}

// The team, and any bystanders who have run on or are being carried on.
fn everyone() -> List<Child> {
  children = play.team.row + play.huddle.bystanders()
  if carrying.held is some(held) and not children.has(held.child) {
    children + [held.child]
  } else {
    children
  }
}

pub view Pitch() {
  <div
    class="pitch"
    id="pitch"
    class.cheering={play.phase == :won}
    class.saluting={play.is_car_passing}
  >
    for place in 0..play.team.row.size { <Spot place={place}/> }
    <Goal/>
    for child in everyone() key child { <Player child={child} stand={stand_of(child)}/> }
    if play.phase == :parting { <Arrows/> }
  </div>
}

view Player(child: Child, stand: Stand) {
  live has_ball = child == play.team.carrier()
  live held = if carrying.held?.child == child { carrying.held } else { none }
  live name = if @has_ball { "{child.shirt()} with the ball" } else { child.shirt() }
  live whereabouts = match stand.side {
    some(side) => "on the {side.name} pavement"
    none => "in place {stand.column + 1}"
  }

  <button
    class="plain player"
    class.carrier={@has_ball}
    class.newcomer={not play.team.row.has(child)}
    class.held={@held is not none}
    aria-label="{@name}, {@whereabouts}"
    data-lane={stand.side?.name else "road"}
    style.--column={stand.column}
    style.--across={@held?.across}
    style.--down={@held?.down}
    disabled={play.phase is :won | :dusk}
    on.pointerdown={if play.phase is :parting | :running_on { carrying.begin(child, event) }}
    on.click={play.tap(child)}
  >
    <span class="body"><Figure child={child}/></span>
    if @has_ball { <span class="ball"><Ball/></span> }
  </button>
}

view Spot(place: Int) {
  live is_running_on = play.phase == :running_on
  live is_ringed = @is_running_on and is_in_reach(play.team, place)

  <button
    class="plain spot"
    class.in-reach={@is_ringed}
    class.ahead={@is_ringed and place > play.team.ball}
    class.next={@is_running_on and play.huddle.cursor() == place}
    aria-label="Fill place {place + 1} next"
    style.--column={place}
    disabled={not @is_running_on}
    on.click={play.choose_spot(place)}
  >
    "{place + 1}"
  </button>
}

// There are jumpers for goalposts.
view Goal() {
  <svg class="goal" style.--column={play.team.row.size - 1} viewBox="0 0 90 160" aria-hidden="true">
    <path class="goal-line" d="M76 30V135"/>
    for y in [18, 136] {
      <g transform="translate(72 {y})">
        <path
          d="M-5-9Q0-5 5-9L13-7L23 3L17 7L11 1L12 11H-12L-11 1L-18 6L-23 1L-13-7Z"
          fill="#3f9bb5"
        />
        <path d="M-11 1H11M-11 6H11" stroke="#f6ead2" stroke-width="2"/>
      </g>
    }
    <text x="25" y="151">"GOAL"</text>
  </svg>
}

// The keyboard has ↑ and ↓ for these, so Tab passes them by.
view Arrows() {
  for place, child in play.team.row key place {
    for side in Side.all {
      if play.jumps.sides[place] == side { continue }
      <button
        class="plain arrow"
        tabindex="-1"
        aria-label="{child.shirt()} in place {place + 1} to the {side.name} pavement"
        data-lane={side.name}
        style.--column={place}
        on.click={play.jump(place, side)}
      >
        <svg viewBox="0 0 30 30" aria-hidden="true"><path d="M8 15L15 8L22 15M15 9V23"/></svg>
      </button>
    }
  }
}
