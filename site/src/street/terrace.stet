// The row of shops, which has one for each car.
import ../rules/game { cars_before_dusk }

const bricks: [Literal] = ["#b4614a", "#c98d62", "#a5543f", "#d8b98c", "#b86e50", "#9d5a4a"]

// Houses carry the terrace to the edges of a wide screen.
const houses_each_side = 3

pub view Terrace() {
  <div class="terrace" id="terrace">
    for i in 0..houses_each_side { <House position={i + 1}/> }
    for car in 0..cars_before_dusk { <Shop car={car}/> }
    for i in 0..houses_each_side { <House position={i + 1}/> }
  </div>
}

view Building(position: Int) {
  <path d="M152 8V0h7V8ZM165 8V1h7V8Z" fill="#c9764d"/>
  <rect y="20" width="201" height="23" fill="#4d5366"/>
  <path d="M0 27.5H201M0 35H201" stroke="#3d4254" stroke-dasharray="15 2"/>
  <path d="M147 30V12h-2V7h34v5h-2V30Z" fill="#86432f"/>
  <rect y="42" width="201" height="188" fill={bricks[position % bricks.size]}/>
  <path class="mortar" d="M100 48V230"/>
  <path d="M0 44H201M0 44V230" stroke="#2d2733" stroke-width="4" opacity=".55"/>
  for x in [38, 126] { <Sash x={x} y={53}/> }
}

view Sash(x: Int, y: Int) {
  <g transform="translate({x} {y})">
    <rect class="glass" width="36" height="32"/>
    <path d="M0 0H11Q9 18 0 24ZM36 0H25Q27 18 36 24Z" fill="#f6ead2" opacity=".7"/>
    <path
      d="M0 0H36V32H0ZM0 16H36M18 0V32M-4 33H40"
      fill="none"
      stroke="#f6ead2"
      stroke-width="2.5"
    />
  </g>
}

view House(position: Int) {
  <svg class="house" viewBox="0 0 200 230" aria-hidden="true">
    <Building position={position}/>
    <g transform="translate(30 132) scale(1.7)"><Sash x={0} y={0}/></g>
    <path d="M122 230V146a23 23 0 0 1 46 0V230Z" fill="#f6ead2"/>
    <path class="glass" d="M127 146a18 18 0 0 1 36 0Z"/>
    <rect x="127" y="150" width="36" height="77" fill="#35505c"/>
    <path d="M138 190h14" stroke="#f7c945" stroke-width="4"/>
  </svg>
}

view Shop(car: Int) {
  <svg class="shop" viewBox="0 0 200 230" role="img" aria-label="An empty shop">
    <Building position={car}/>
    <rect class="woodwork" x="5" y="94" width="190" height="136"/>
    <path d="M2 92H198V97H2Z" fill="#f0e3c6"/>
    <rect class="fascia" x="10" y="101" width="180" height="45" rx="2"/>
    <path class="glass" d="M15 153H135V208H15ZM151 158H179V194H151Z"/>
    <path class="panels" d="M15 214H135V225H15ZM145 230V153H185V230M151 201H179V223H151Z"/>
    <Whitewash/>
  </svg>
}

view Whitewash() {
  <path class="whitewash" d="M25 172q14-18 22-6t-16 30q26-4 40-28t14 26q22-40 32-30t-10 32l18-12"/>
  <g transform="rotate(-4 75 180)">
    <rect x="50" y="170" width="50" height="19" fill="#f6ead2"/>
    <text class="to-let" x="75" y="183.5">"TO LET"</text>
  </g>
}
