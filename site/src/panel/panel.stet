// What to do next, and the buttons that do it.
import browser
import icons { Icon }
import widgets/toasts
import ../fixture_list
import ../play
import ../rules/days { day_name }
import ../rules/fixtures { Cup }
import ../rules/words { is_word }
import ../story/commentary { remark }
import ../story/report { match_report, score, words_played }
import ../today
import ./advice

action copy_report() {
  skip if running

  (streak, _) = play.season.streaks(today.catch_up())
  report = match_report(play.billing, play.game, streak, "{window.origin}/")
  is_copied = await Clipboard.write(report)
  toasts.show(
    if is_copied { "The match report is copied." } else { "This browser wouldn't copy it." }
  )
}

pub view Panel() {
  <toasts.ToastList/>
  <section class="panel" aria-label="Your move">
    <div class="task" role="status">
      match play.phase {
        :parting if play.is_stuck => <Stuck/>
        :parting => <PartingTask/>
        :running_on => <RunningOnTask/>
        :won => <Won/>
        :dusk => <Dusk/>
      }
    </div>
    <div class="buttons">
      if play.phase == :won {
        <button on.click={copy_report()}><Icon name={icons.copy_icon}/>"Copy report"</button>
      } else {
        <button on.click={play.toggle_hint()}><Icon name={icons.glasses}/>"Ask Nan"</button>
      }
      <button
        key={play.can_take_back}
        disabled={not play.can_take_back}
        on.click={play.take_back()}
      >
        <Icon name={icons.undo_2}/>"Take back"
      </button>
      if play.phase == :parting { <Confirm label="Wave it through"/> }
      // This keeps its place at dusk, or a double click would land on "Take back".
      if play.phase is :running_on | :dusk { <Confirm label="Play on"/> }
      if play.phase == :won { <NextMatch/> }
    </div>
  </section>
  <aside aria-label="Commentary">
    <Icon name={icons.mic_vocal}/><q>{remark(play.billing, play.game)}</q>
  </aside>
}

view Stuck() {
  <h2>"{play.team.word()} won't split"</h2>
  <p>"No two words in the list will clear the road. Take it back, and try another word."</p>
}

view Won() {
  <h2 class="score">"Goal! You won in {score(play.billing, play.game)}"</h2>
  <p>{words_played(play.game)}</p>
  if play.occasion is :day(date) {
    (streak, _) = play.season.streaks(today.date)
    <strong class="day">
      <Icon name={icons.calendar_check}/>"{day_name(date)} · streak {streak}"
    </strong>
  }
  if play.occasion is :cup(_) and Cup.all.all(cup => play.season.has_won(cup)) {
    <strong class="treble"><Icon name={icons.trophy}/>"All three cups are yours!"</strong>
  }
}

view Dusk() {
  live short = play.team.row.size - 1 - play.team.ball

  <h2>"Dusk, and everyone's called in for tea"</h2>
  <p>
    "The ball was {@short.with_noun("place", "places")} short. Take back a move or two, or start again."
  </p>
}

view RunningOnTask() {
  <h2>"Run back on as " <Letters letters={play.huddle.pattern()} is_good={play.is_ready}/></h2>
  <p>
    {advice.for_running_on(play.game, play.huddle)}
    if play.huddle.finished() is none {
      (others, forward) = advice.places_in_reach(play.team)
      " The ball can go to place {others}, or "
      <strong>"forward to {forward}"</strong>
      "."
    }
  </p>
}

view PartingTask() {
  live far = play.jumps.letters_on(:far)
  live near = play.jumps.letters_on(:near)

  <h2>
    "Split into "
    <Letters letters={@far} is_good={is_word(@far)}/>
    " & "
    <Letters letters={@near} is_good={is_word(@near)}/>
  </h2>
  <p>{advice.for_parting(play.jumps)}</p>
}

view Letters(letters: Str, is_good: Bool) {
  <span class="letters" class.is-word={is_good}>
    if letters.is_empty() { "?" } else { {letters} }
    if is_good { <Icon name={icons.check}/> }
  </span>
}

// This takes the focus as soon as the move is ready, so that Enter plays it. The key replaces it
// when the move stops being ready, since a disabled button with the focus would swallow every key.
view Confirm(label: Str) {
  <button
    class="primary"
    key={play.is_ready}
    disabled={not play.is_ready}
    autofocus={play.is_ready}
    on.click={play.confirm()}
  >
    {label}
  </button>
}

// This appears where "Play on" was, so it waits a moment, or a double click would skip the goal.
view NextMatch() {
  var is_offered = false

  task offer {
    await sleep(1s)
    @is_offered = true
  }

  <button class="primary" disabled={not @is_offered} autofocus={@is_offered} on.click={move_on()}>
    "Next match"
  </button>
}

fn move_on() {
  if play.occasion is :cup(fixture) and play.season.next_to_win(fixture) is some(next) {
    play.current.open_or_explain(:cup(next))
  } else {
    fixture_list.open()
  }
}
