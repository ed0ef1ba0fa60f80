// The road and its two pavements, where the match is played.
import ./pitch { Pitch }

pub view Road() {
  <div class="road"><Pitch/></div>
}
