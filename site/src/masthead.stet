// The title, the scoreboard and the menu.
import icons { Icon }
import ./play
import ./rules/game { cars_before_dusk }

pub view Masthead() {
  <header>
    <h1>"Car Coming Through"</h1>
    <Scoreboard/>
  </header>
}

view Scoreboard() {
  live to_come = cars_before_dusk - play.game.cars_passed()

  <div class="scoreboard">
    <p class="venue"><strong>{play.fixture.street}</strong>" · par {play.fixture.par}"</p>
    <p class="clock">
      for car in 0..cars_before_dusk {
        <span class.passed={car < play.game.cars_passed()}><Icon name={icons.car}/></span>
      }
      "{@to_come.with_noun("car", "cars")} till dusk"
    </p>
  </div>
}
