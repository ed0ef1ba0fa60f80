// The bunting and the confetti that a goal brings out.

const colors: [Literal] = ["#d63a31", "#fffaf0", "#2f6fc0", "#f7c945", "#3f9b63"]

pub view Bunting() {
  <svg class="bunting" viewBox="0 0 1200 60" preserveAspectRatio="none" aria-hidden="true">
    for swag in 0..6 {
      <g transform="translate({200 * swag} 0)">
        <path d="M0 0Q100 50 200 0" fill="none" stroke="#fffaf0"/>
        for flag in 1..10 {
          // This follows the curve of the string.
          sag = flag * (10 - flag)
          <path
            d="M-8 0H8L0 20Z"
            transform="translate({20 * flag} {sag}) rotate({25 - 5 * flag})"
            fill={colors[(flag + swag) % colors.size]}
          />
        }
      </g>
    }
  </svg>
}

pub view Confetti() {
  <div class="confetti" aria-hidden="true">
    for piece in 0..70 {
      <i
        style.left="{piece * 37 % 100}%"
        style.background-color={colors[piece % colors.size]}
        style.--lateness={piece * 13 % 23}
      ></i>
    }
    <strong>"GOAL!"</strong>
  </div>
}
