// The drawing of a child, and of the ball.
import ../rules/team { Child }

const skins: [Literal] = [
  "#f6cfae", "#8d5a3b", "#e8b48a", "#fadcc4", "#b97c50", "#7a4c30", "#f0c19c",
]

const hair_colors: [Literal] = ["#3a2518", "#c8622b", "#1e1a1f", "#dcae4f", "#4d2c16"]

// Each has a path to draw behind the head, and one to draw over it.
table Haircut | back: Str                | front: Str {
  parted      | ""                       | "M15 22C12 2 46 0 45 22C42 16 38 14 36 11C30 16 20 15 15 22Z"
  bunches     | "M17 16a7 9 20 1 0 0 9ZM43 16a7 9-20 1 1 0 9Z" | "M15 22C13 1 47 1 45 22Q36 18 30 11Q24 18 15 22Z"
  curls       | "M14 27a6 6 0 0 1-2-11a7 7 0 0 1 7-10a8 8 0 0 1 11-3a8 8 0 0 1 11 3a7 7 0 0 1 7 10a6 6 0 0 1-2 11Z" | "M15 20C14 2 46 2 45 20Q30 9 15 20Z"
  spikes      | ""                       | "M15 22L14 10L19 10L20 3L26 6L31 1L35 6L42 4L42 10L47 11L45 22L41 14L19 14Z"
  bob         | "M12 34C6-6 54-6 48 34Z" | "M15 20C14 2 46 2 45 20L42 16H18Z"
  basin       | ""                       | "M14 21C12 0 48 0 46 21L43 17H17Z"
}

// Its colors and its arms follow the CSS variables --shirt, --letter and --arms.
pub view Figure(child: Child) {
  live look = Int(child.letter) + 11 * child.number.floor_mod(100)
  live skin = skins[@look % skins.size]
  live hair = hair_colors[@look % hair_colors.size]
  live haircut = Haircut.all[@look % Haircut.all.size]

  <svg viewBox="0 0 60 104" aria-hidden="true">
    <path d="M23 78V94M37 78V94" stroke={@skin} stroke-width="7"/>
    <path class="socks" d="M23 89V99M37 {89 + @look % 3 * 3}V99"/>
    <path d="M27 97v6H14q0-6 7-6ZM33 97v6H46q0-6-7-6Z" fill="#272130"/>
    <path d="M15 69H45L46 83H32L30 78L28 83H14Z" fill="#f4eee0"/>
    for side in ["left", "right"] {
      <g transform={if side == "right" { "matrix(-1 0 0 1 60 0)" } else { none }}>
        <g class="arm">
          <path d="M13 43L7 65" stroke={@skin} stroke-width="6"/>
          <path class="sleeve" d="M14 42L11 51"/>
        </g>
      </g>
    }
    <path class="shirt" d="M13 42Q14 36 23 36H37Q46 36 47 42V72H13Z"/>
    <path d={@haircut.back} fill={@hair}/>
    <ellipse cx="30" cy="24" rx="17" ry="3.5" fill={@skin}/>
    <circle cx="30" cy="22" r="15" fill={@skin}/>
    <path d={@haircut.front} fill={@hair}/>
    <path class="cheeks" d="M21 28h.1M39 28h.1"/>
    <path class="eyes" d="M24.5 22.5v1M35.5 22.5v1"/>
    <path class="smile" d="M26 29.5q4 4 8 0"/>
    <text x="30" y="65">{child.shirt()}</text>
  </svg>
}

pub view Ball() {
  <svg viewBox="-11 -11 22 22" aria-hidden="true">
    <circle r="10" fill="#fffdf6" stroke="#272130" stroke-width="1.2"/>
    <path d="M0-4.2L4-1.3L2.5 3.4H-2.5L-4-1.3Z" fill="#272130"/>
    for turn in 0..5 {
      <path
        d="M0-4V-7L-3-9.3Q0-10.5 3-9.3L0-7"
        fill="#272130"
        stroke="#272130"
        stroke-width=".7"
        transform="rotate({turn * 72})"
      />
    }
  </svg>
}
