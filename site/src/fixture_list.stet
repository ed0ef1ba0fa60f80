// The three cups, and how each of their matches has gone.
import icons { Icon }
import widgets/dialog { Dialog }
import ./play
import ./rules/fixtures { Cup, Fixture }
import ./rules/occasion { against_par }

pub view FixtureList(on.close) {
  <Dialog class="fixtures" aria-label="Matches" on.close={on.close()}>
    <header>
      <h2>"Matches"</h2>
      <button class="ghost icon" aria-label="Close" on.click={on.close()}>
        <Icon name={icons.x}/>
      </button>
    </header>
    <p>"Play them in any order. Par is the fewest cars that everyday words need."</p>
    for cup in Cup.all {
      <h3>
        {cup.title}
        <small>{cup.size}</small>
        if play.season.has_won(cup) {
          <span class="lifted"><Icon name={icons.trophy}/>"Champions"</span>
        }
      </h3>
      <div class="ties">
        for fixture in Fixture.all.filter(it => it.cup == cup) {
          <Tie
            fixture={fixture}
            on.choose={
              play.open(:cup(fixture))
              on.close()
            }
          />
        }
      </div>
    }
  </Dialog>
}

view Tie(fixture: Fixture, on.choose) {
  live best = play.season.best(:cup(fixture))

  <button
    class="plain tie"
    class.won={@best is not none}
    aria-current={play.occasion == :cup(fixture)}
    on.click={on.choose()}
  >
    <strong>{fixture.kick_off()}</strong>
    <span>{fixture.street}</span>
    <span class="result">
      if @best is some(cars) {
        "Won in {cars}, {against_par(cars, fixture.par)}"
      } else {
        "Par {fixture.par}"
      }
    </span>
  </button>
}
