// The rules, with a worked example.
import widgets/dialog { Dialog }
import ./rules/game { Evening }
import ./rules/team { Child, Letter }
import ./street/child { Figure }

pub view Help(on.close) {
  <Dialog class="help" aria-label="How to play" on.close={on.close()}>
    <h2 tabindex="-1" autofocus>"Get the ball to the end of the word"</h2>
    <ol>
      <li>
        <div class="diagram"><Lane letters=""/><Lane letters="FRIEND"/><Lane letters=""/></div>
        <h3>"Car!"</h3>
        <p>
          "Your team spells a word down the street. The child in gold has the ball, and keeps it all match."
        </p>
      </li>
      <li>
        <div class="diagram">
          <Lane letters="F I N "/><Lane letters=""/><Lane letters=" R E D"/>
        </div>
        <h3>"Split in two"</h3>
        <p>
          "Everyone jumps to a pavement. They keep their order, and both sides have to spell a word."
        </p>
      </li>
      <li>
        <div class="diagram"><Lane letters=""/><Lane letters="REFINE"/><Lane letters=""/></div>
        <h3>"Run back on"</h3>
        <p>
          "Make a new word in any order, swapping one player for a bystander if you like. The ball can move up to two places."
        </p>
      </li>
    </ol>
    <p>
      "You have {Evening.usual.cars} cars before dusk. Every word but your last will have to split, so choose with care. "
      "In a match of par {Evening.winter.cars - 1} or less, turn on “Winter evening” at the kick-off, and dusk comes after {Evening.winter.cars} cars. "
      "Any move can be taken back, and Nan is always good for a hint."
    </p>
    <p class="muted">
      "Tap or drag the children. On a keyboard, " <kbd>"↑"</kbd> " and " <kbd>"↓"</kbd>
      " send the next one, letters spell the new word, and " <kbd>"Enter"</kbd> " plays the move."
    </p>
    <footer><button class="primary" on.click={on.close()}>"Game on"</button></footer>
  </Dialog>
}

// A space leaves a gap, and F has the ball.
view Lane(letters: Str) {
  <div class="lane">
    for place, byte in letters.bytes key place {
      <span class.with-ball={byte == 'F'}>
        if Letter.of(byte) is some(letter) { <Figure child={Child { letter, number: 1 }}/> }
      </span>
    }
  </div>
}
