// The road and its two pavements, where the match is played.
import ../rules/team { Team }
import ./child { Ball, Figure }

pub view Road(team: Team) {
  <div class="road">
    <div class="pitch" id="pitch" style.--columns={team.row.size}>
      for place, child in team.row key child {
        <div class="player" class.carrier={place == team.ball} style.--column={place}>
          <span class="body"><Figure child={child}/></span>
          if place == team.ball { <span class="ball"><Ball/></span> }
        </div>
      }
    </div>
  </div>
}
