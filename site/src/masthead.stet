// The title, the scoreboard and the menu.
import icons { Icon }
import widgets/dialog
import ./fixture_list { FixtureList }
import ./help { Help }
import ./play
import ./rules/game { Evening }
import ./sound
import ./story/streets { street_of }
import ./today

// At the kick-off there are no moves to lose, so it needn't ask.
action start_again() {
  skip if running

  if play.game.cars_passed() == 0 {
    play.clear_draft()
  } else if await dialog.confirm("Go back to kick-off?", accept: "Back to kick-off") {
    play.start_again()
  }
}

pub view Masthead() {
  var is_reading_help = false
  live is_today_to_win = play.season.best(:day(today.date)) is none

  <header>
    <h1>"Car Coming Through"</h1>
    <Scoreboard/>
    if play.game.cars_passed() == 0 { <WinterSwitch/> }
    <nav>
      <MenuButton
        label="How to play"
        icon={icons.circle_question_mark}
        on.press={@is_reading_help = true}
      />
      <MenuButton label="Start again" icon={icons.rotate_ccw} on.press={start_again()}/>
      <MenuButton
        label="Matches"
        icon={icons.trophy}
        mark={if @is_today_to_win { "Today's match is still to be won" } else { none }}
        on.press={fixture_list.open()}
      />
      <button
        aria-label={if sound.is_muted { "Turn sound on" } else { "Turn sound off" }}
        on.click={sound.toggle()}
      >
        <Icon name={if sound.is_muted { icons.volume_x } else { icons.volume_2 }}/>
      </button>
    </nav>
  </header>
  <dialog.ConfirmDialog/>
  if @is_reading_help { <Help on.close={@is_reading_help = false}/> }
  if fixture_list.is_open { <FixtureList/> }
}

view MenuButton(label: Str, icon: icons.Drawing, mark: Str? = none, on.press) {
  <button
    class.marked={mark is not none}
    aria-label={label}
    aria-description={mark}
    title={label}
    on.click={on.press()}
  >
    <Icon name={icon}/><span class="caption">{label}</span>
  </button>
}

view Scoreboard() {
  <div class="scoreboard">
    <p class="venue">
      <strong>{street_of(play.occasion, play.billing.word)}</strong>" · par {play.billing.par}"
      if play.is_winter { <span class="winter">" · winter"</span> }
    </p>
    <p class="clock">
      for car in 0..play.game.evening.cars {
        <span class.passed={car < play.game.cars_passed()}><Icon name={icons.car}/></span>
      }
      "{play.game.cars_to_come().with_noun("car", "cars")} till dusk"
    </p>
  </div>
}

// It hangs in front of the shops, which have no signs to hide until a car has passed.
view WinterSwitch() {
  live is_offered = Evening.winter.has_time_for(play.billing.par)

  fn flip() {
    play.choose_evening(if play.is_winter { :usual } else { :winter })
  }

  <label class="winter-switch">
    <input
      type="checkbox"
      role="switch"
      checked={play.is_winter}
      disabled={not @is_offered}
      on.change={flip()}
      on.keydown.enter={if play.has_draft { play.confirm() } else { flip() }}
    />
    "Winter evening"
    if not @is_offered {
      <small>" needs par {Evening.winter.cars - 1} or less"</small>
    }
  </label>
}
