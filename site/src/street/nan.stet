// Nan, who leans out of an upstairs window when she's asked for a hint.
import ../play
import ../story/hint { Hint }

pub view Nan(hint: Hint) {
  <div class="nan">
    <svg viewBox="0 0 60 60" role="img" aria-label="Nan">
      <rect x="2" y="2" width="56" height="56" fill="#ffd873" stroke="#f6ead2" stroke-width="4"/>
      <path d="M10 57Q10 42 30 42Q50 42 50 57Z" fill="#8d5fa8"/>
      <path
        d="M30 10h.1M19 23h.1M41 23h.1"
        stroke="#ece9f2"
        stroke-width="13"
        stroke-linecap="round"
      />
      <circle cx="30" cy="30" r="14" fill="#f0c19c"/>
      <path d="M15 29C12 8 48 8 45 29Q38 24 30 19Q22 24 15 29Z" fill="#ece9f2"/>
      <g fill="none" stroke="#272130" stroke-linecap="round">
        <circle cx="24" cy="30" r="4.5"/>
        <circle cx="36" cy="30" r="4.5"/>
        <path d="M28.5 30h3M26 38q4 3 8 0"/>
        <path d="M24 30h.1M36 30h.1" stroke-width="2.5"/>
      </g>
    </svg>
    <div class="speech">
      <p role="alert">{hint.clue(play.team)}</p>
      <button class="small" on.click={play.follow_hint()}>
        if hint is :go_back(_) { "Take me back" } else { "Show me" }
      </button>
    </div>
  </div>
}
