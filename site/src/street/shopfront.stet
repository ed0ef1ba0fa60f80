// The ground floor of a shop, before and after the signwriter has been.
import icons { Icon }
import ../story/signs { Sign, Trade }

table wares(trade: Trade) -> icons.Drawing {
  :fish      => icons.fish
  :frames    => icons.palette
  :tea       => icons.coffee
  :bread     => icons.croissant
  :meat      => icons.ham
  :pets      => icons.rabbit
  :flowers   => icons.flower_2
  :music     => icons.music
  :jewels    => icons.gem
  :law       => icons.scale
  :cloth     => icons.shirt
  :pills     => icons.flask_round
  :cycles    => icons.bike
  :books     => icons.book_open
  :clocks    => icons.alarm_clock
  :locks     => icons.key_round
  :umbrellas => icons.umbrella
  :inn       => icons.trophy
}

pub view Shopfront(sign: Sign?, notice: Str, old_paint: Literal) {
  <rect
    class="woodwork"
    x="5"
    y="94"
    width="190"
    height="136"
    fill={sign?.trade.paint else old_paint}
  />
  <path d="M2 92H198V97H2Z" fill="#f0e3c6"/>
  <rect
    class="fascia"
    class.gilded={sign is not none}
    x="10"
    y="101"
    width="180"
    height="46"
    rx="3"
  />
  <path class="glass" class.lit={sign is not none} d="M15 153H135V208H15ZM151 158H179V194H151Z"/>
  <path class="panels" d="M15 214H135V225H15ZM145 230V153H185V230M151 201H179V223H151Z"/>
  if sign is some(painted) {
    <Display trade={painted.trade}/>
    <Lettering sign={painted}/>
  } else {
    <Whitewash notice={notice}/>
    <rect class="gloom" x="5" y="92" width="190" height="138"/>
  }
}

view Lettering(sign: Sign) {
  // A longer name is painted narrower, so that it always fits its board.
  live width = min(166, 18 * sign.name.size)

  <g class="lettering">
    <g class="name">
      // The shade is the same capitals, painted a few times down and to the left.
      for coat, depth in [3.0, 2.0, 1.0, 0.0] key coat {
        <text
          class={if depth == 0.0 { "gold" } else if depth == 3.0 { "shadow" } else { "shade" }}
          x={101.0 - depth * 0.8}
          y={126.0 + depth * 0.8}
          rotate="-1 1 0 -1.5 1 0 1.5 -1 0 1"
          textLength={@width}
          lengthAdjust="spacingAndGlyphs"
        >
          {sign.name}
        </text>
      }
    </g>
    <text class="trade" x="100" y="141.5">{sign.trade.title}</text>
    <path class="flourish" d="M16 139q4-6 8-1t8-1M184 139q-4-6-8-1t-8-1"/>
  </g>
  <g class="brush">
    <path d="M18 112L34 88" stroke="#d9a566" stroke-width="4" stroke-linecap="round"/>
    <path d="M10 124Q11 112 17 109L21 112Q20 119 10 124Z" fill="#f7c945"/>
  </g>
}

view Display(trade: Trade) {
  <g class="display" color={trade.paint}>
    for x in [24, 61, 98] {
      <g transform="translate({x} 175)"><Icon name={wares(trade)}/></g>
    }
    for stripe in 0..10 {
      <path
        d="M{10 + 13 * stripe} 150h13v13a6.5 5 0 0 1-13 0Z"
        fill={if stripe % 2 == 0 { "#fffaf0" } else { trade.paint }}
      />
    }
  </g>
}

view Whitewash(notice: Str) {
  <path class="whitewash" d="M25 172q14-18 22-6t-16 30q26-4 40-28t14 26q22-40 32-30t-10 32l18-12"/>
  <g transform="rotate(-4 75 180)">
    <rect x={69 - 4 * notice.size} y="170" width={12 + 8 * notice.size} height="19" fill="#f6ead2"/>
    <text class="notice" x="75" y="183.5">{notice}</text>
  </g>
}

// The page draws this once, for all the signs.
pub view GoldLeaf() {
  <svg width="0" height="0" aria-hidden="true">
    <linearGradient id="gold-leaf" x2="0" y2="1">
      <stop offset=".2" stop-color="#fff6c4"/>
      <stop offset=".5" stop-color="#f9d052"/>
      <stop offset=".6" stop-color="#dfa226"/>
      <stop offset=".8" stop-color="#ffe488"/>
    </linearGradient>
  </svg>
}
