import ./panel/panel { Panel }
import ./play
import ./street/road { Road }
import ./street/terrace { Terrace }

fn press_key(event: KeyEvent) {
  if event.ctrl or event.meta or event.alt { return }
  match event.key {
    "ArrowUp" if play.phase == :parting => play.jump_next(:far)
    "ArrowDown" if play.phase == :parting => play.jump_next(:near)
    "Backspace" => play.recall_last()
    "Escape" => play.clear_draft()
    else => return
  }

  event.prevent_default()
}

view Page() {
  <main class="light" on.keydown={press_key(event)}>
    <h1>"Car Coming Through"</h1>
    <Terrace/>
    <Road/>
    <Panel/>
  </main>
}
