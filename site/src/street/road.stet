// The road and its two pavements, with whatever is coming through.
import ../play
import ../story/traffic { vehicle }
import ./pitch { Pitch }
import ./sky { Lamp }
import ./vehicles

pub view Road() {
  // This is the car that's waiting, or the one that has just been let through.
  live car = play.game.teams.size - 1

  <div class="road" style.--columns={play.team.row.size}>
    if play.phase is :parting | :running_on { <Car key={(play.billing, @car)} car={@car}/> }
    <Pitch key={play.billing}/>
    if play.phase is :parting | :running_on {
      <p class="aim">
        "Get {play.team.carrier().shirt()} and the ball to place {play.team.row.size} before dusk"
      </p>
    }
    <Lamp is_on_right={false}/>
    <Lamp is_on_right={true}/>
  </div>
}

view Car(car: Int) {
  live progress = if play.phase == :parting {
    "waiting"
  } else if play.is_car_passing {
    "passing"
  } else {
    "gone"
  }

  <div class="car" data-progress={@progress}>
    <vehicles.Drawing vehicle={vehicle(play.billing, play.game.evening, car)}/>
  </div>
  if play.phase == :parting {
    <p class="shout">
      if play.game.cars_to_come() == 1 { "Last car!" } else { "Car!" }
    </p>
  }
}
