import ./panel/panel { Panel }
import ./play
import ./rules/team { Letter }
import ./street/crowd { Crowd }
import ./street/road { Road }
import ./street/terrace { Terrace }

fn letter_for(key: Str) -> Letter? {
  if key.size == 1 { Letter.of(key.upper_ascii()[0]) } else { none }
}

fn press_key(event: KeyEvent) {
  if event.ctrl or event.meta or event.alt { return }
  match event.key {
    "ArrowUp" if play.phase == :parting => play.jump_next(:far)
    "ArrowDown" if play.phase == :parting => play.jump_next(:near)
    "Backspace" => play.recall_last()
    "Escape" => play.clear_draft()
    else => play.type_letter(letter_for(event.key) else return)
  }

  event.prevent_default()
}

view Page() {
  <main class="light" on.keydown={press_key(event)}>
    <h1>"Car Coming Through"</h1>
    <Terrace/>
    <Road/>
    <Crowd/>
    <Panel/>
  </main>
}
