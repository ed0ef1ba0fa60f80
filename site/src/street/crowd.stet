// The bystanders, who watch over a wall. There's always one more of every letter.
import ../play
import ../rules/team { alphabet }
import ./carrying
import ./child { Figure }

const jumpers: [Literal] = ["#3f7f9c", "#4f8558", "#7d639e", "#a8682f", "#55658f"]

pub view Crowd() {
  live is_wanted = play.phase == :running_on

  <div
    class="crowd"
    class.wanted={@is_wanted}
    class.cheering={play.phase == :won}
    role="group"
    aria-label="Bystanders"
  >
    for i, letter in alphabet key letter {
      child = play.huddle.bystander(letter)
      // Typing a letter does the same, so Tab passes these by.
      <button
        class="plain"
        tabindex="-1"
        aria-label="Bystander {child.shirt()}"
        style.--shirt={jumpers[i % jumpers.size]}
        style.--seat={i}
        disabled={not @is_wanted}
        on.pointerdown={if @is_wanted { carrying.begin(child, event) }}
        on.click={play.tap(child)}
      >
        <span><Figure child={child}/></span>
      </button>
    }
  </div>
}
