// What to do next, and the buttons that do it.
import icons { Icon }
import ../play
import ../rules/words { is_word }
import ./advice

pub view Panel() {
  <section class="panel" aria-label="Your move">
    <div class="task" role="status"><PartingTask/></div>
    <div class="buttons">
      <button disabled={not play.can_take_back} on.click={play.take_back()}>
        <Icon name={icons.undo_2}/>"Take back"
      </button>
      <Confirm label="Wave it through"/>
    </div>
  </section>
}

view PartingTask() {
  <h2>
    "Split into "
    <Letters letters={play.jumps.letters_on(:far)}/>
    " & "
    <Letters letters={play.jumps.letters_on(:near)}/>
  </h2>
  <p>{advice.for_parting(play.jumps)}</p>
}

view Letters(letters: Str) {
  <span class="letters" class.is-word={is_word(letters)}>
    if letters.is_empty() { "?" } else { {letters} }
    if is_word(letters) { <Icon name={icons.check}/> }
  </span>
}

// This takes the focus as soon as the move is ready, so that Enter plays it. The key replaces it
// when the move stops being ready, since a disabled button with the focus would swallow every key.
view Confirm(label: Str) {
  <button
    class="primary"
    key={play.is_ready}
    disabled={not play.is_ready}
    autofocus={play.is_ready}
    on.click={play.confirm()}
  >
    {label}
  </button>
}
