// The row of shops, with one for each car of a usual evening, and one more if the inn needs it.
import viewport
import ../play
import ../rules/game { Evening }
import ../story/signs { Sign, signs_of }
import ./shopfront { GoldLeaf, Shopfront }

const bricks: [Literal] = ["#b4614a", "#c98d62", "#a5543f", "#d8b98c", "#b86e50", "#9d5a4a"]
const old_paints: [Literal] = ["#8fa394", "#a89a8c", "#8d9bab", "#ab9290"]

// Houses carry the terrace to the edges of a wide screen.
const houses_each_side = 3

// In pixels, on a screen that's too narrow for all the shops.
const narrow_shop_width = 160

pub view Terrace() {
  live signs = signs_of(play.game)
  live shops = max(Evening.usual.cars, @signs.size)

  // On a narrow screen, this keeps the newest sign in view.
  task follow_the_signwriter {
    restart on @signs, viewport.width

    await next_draw()
    Window.scroll("terrace", max(0, @signs.size - 2) * narrow_shop_width, 0)
  }

  <div
    class="terrace"
    id="terrace"
    style.--shops={@shops}
    style.--narrow-shop="{narrow_shop_width}px"
  >
    <GoldLeaf/>
    for i in 0..houses_each_side { <House position={i + 1}/> }
    for car in 0..@shops { <Shop car={car} sign={@signs.get(car)}/> }
    for i in 0..houses_each_side { <House position={i + 1}/> }
  </div>
}

view Building(position: Int) {
  <path d="M152 8V0h7V8ZM165 8V1h7V8Z" fill="#c9764d"/>
  <rect class="roof" y="20" width="201" height="23"/>
  <path class="slates" d="M0 27.5H201M0 35H201" stroke-dasharray="15 2"/>
  <path d="M147 30V12h-2V7h34v5h-2V30Z" fill="#86432f"/>
  <rect y="42" width="201" height="188" fill={bricks[position % bricks.size]}/>
  <path class="mortar" d="M100 48V230"/>
  <path d="M0 44H201M0 44V230" stroke="#2d2733" stroke-width="4" opacity=".55"/>
  <path class="gloom" d="M0 20H201V230H0Z"/>
  for x in [38, 126] { <Sash x={x} y={53}/> }
}

view Sash(x: Int, y: Int) {
  <g transform="translate({x} {y})">
    <rect class="glass" width="36" height="32"/>
    <path d="M0 0H11Q9 18 0 24ZM36 0H25Q27 18 36 24Z" fill="#f6ead2" opacity=".7"/>
    <path
      d="M0 0H36V32H0ZM0 16H36M18 0V32M-4 33H40"
      fill="none"
      stroke="#f6ead2"
      stroke-width="2.5"
    />
  </g>
}

view House(position: Int) {
  <svg class="house" viewBox="0 0 200 230" aria-hidden="true">
    <Building position={position}/>
    <g transform="translate(30 132) scale(1.7)"><Sash x={0} y={0}/></g>
    <path d="M122 230V146a23 23 0 0 1 46 0V230Z" fill="#f6ead2"/>
    <path class="glass" d="M127 146a18 18 0 0 1 36 0Z"/>
    <rect x="127" y="150" width="36" height="77" fill="#35505c"/>
    <path d="M138 190h14" stroke="#f7c945" stroke-width="4"/>
  </svg>
}

view Shop(car: Int, sign: Sign?) {
  <svg
    class="shop"
    viewBox="0 0 200 230"
    role="img"
    aria-label={sign?.wording() else "An empty shop"}
  >
    <Building position={car}/>
    <Shopfront
      sign={sign}
      notice={if play.phase == :won { "WE WON!" } else { "TO LET" }}
      old_paint={old_paints[car % old_paints.size]}
    />
  </svg>
}
