import widgets/dialog
import ./masthead { Masthead }
import ./panel/panel { Panel }
import ./play
import ./rules/game { Evening }
import ./rules/team { Letter }
import ./street/celebration { Bunting, Confetti }
import ./street/crowd { Crowd }
import ./street/nan { Nan }
import ./street/road { Road }
import ./street/sky { Sky }
import ./street/terrace { Terrace }

// Unlike a move, starting again can't be taken back.
claim before play.start_again() { dialog.confirm returned true }

fn letter_for(key: Str) -> Letter? {
  if key.size == 1 { Letter.of(key.upper_ascii()[0]) } else { none }
}

fn press_key(event: KeyEvent) {
  if event.ctrl or event.meta or event.alt { return }
  match event.key {
    "ArrowUp" if play.phase == :parting => play.jump_next(:far)
    "ArrowDown" if play.phase == :parting => play.jump_next(:near)
    "Enter" if event.target_is_self => play.confirm()
    "Backspace" => play.recall_last()
    "Escape" => play.clear_draft()
    else => play.type_letter(letter_for(event.key) else return)
  }

  event.prevent_default()

  // Enter is for the move now, and mustn't press whichever button had the focus. A move that's
  // ready gives the focus to its own button.
  if play.has_draft and not play.is_ready { Window.focus("match") }
}

view Page() {
  // A winter's match kicks off with the sun already low.
  live evening = F64(Evening.usual.cars - play.game.cars_to_come()) / F64(Evening.usual.cars)

  <main
    id="match"
    tabindex="-1"
    class="light"
    class.winter={play.is_winter}
    style.--evening={@evening}
    on.keydown={press_key(event)}
  >
    <div class="scene">
      <div class="skyline">
        <Sky cars_to_come={play.game.cars_to_come()}/>
        <Masthead/>
        <Terrace/>
        if play.phase == :won { <Bunting/> }
        if play.offered_hint is some(hint) { <Nan hint={hint}/> }
      </div>
      <Road/>
      <Crowd/>
      if play.phase == :won { <Confetti/> }
    </div>
    <div class="touchline"><Panel/></div>
  </main>
}
