// The drawings of the traffic. Each faces right, with its nose at the picture's edge.
import ../story/traffic { Vehicle }

const cream: Literal = "#f8efd9"
const black: Literal = "#272130"

pub view Drawing(vehicle: Vehicle) {
  <svg viewBox="0 0 280 150" role="img" aria-label={vehicle.title}>
    match vehicle {
      :van => <Van/>
      :milk_float => <MilkFloat/>
      :learner => <Learner/>
      :ice_cream => <IceCreamVan/>
      :bubble_car => <BubbleCar/>
      :coal_lorry => <CoalLorry/>
      :steamroller => <Steamroller/>
      :bus => <Bus/>
    }
  </svg>
}

view Wheel(x: Int, radius: Int = 18, hub: Literal = cream) {
  <g transform="translate({x} {149 - radius}) scale({F64(radius) / 18.0})">
    <ellipse cy="18" rx="30" ry="3" opacity=".25"/>
    <circle r="18" fill={black}/>
    <circle r="11" fill={hub}/>
    <path class="spokes" d="M-9 0H9M0-9V9"/>
  </g>
}

view Driver(x: Int, y: Int) {
  <g transform="translate({x} {y})">
    <path d="M-11 17Q-11 7 0 7Q11 7 11 17Z" fill="#4b5878"/>
    <circle r="8.5" fill="#e8b48a"/>
    <path d="M-9-2Q-8-12 3-10Q8-9 14-3ZM3 0h2.5v2.5H3Z" fill={black}/>
    <path class="glove" d="M15 14V6"/>
  </g>
}

view LampAndBumper() {
  <ellipse cx="272" cy="103" rx="4" ry="7" fill="#fff1a8"/>
  <rect x="256" y="121" width="23" height="7" rx="3.5" fill="#d5dae0"/>
}

view Van() {
  <path d="M40 126V48Q40 28 62 28H190Q207 28 213 44L225 80Q272 82 273 106V126Z" fill="#27418a"/>
  <path class="window" d="M168 40H194Q201 40 204 49L213 78H168Z"/>
  <Driver x={184} y={61}/>
  <rect x="52" y="42" width="104" height="54" rx="6" fill="none" stroke="#f7c945" stroke-width="2"/>
  <path d="M93 64L90 50L98 56L104 47L110 56L118 50L115 64Z" fill="#f7c945"/>
  <text x="104" y="86" fill="#f7c945">"BUNS"</text>
  <path d="M256 88V56" stroke={cream} stroke-width="2"/>
  <path d="M255 56L230 63L255 70Z" fill="#e0483c"/>
  <path d="M58 128a27 27 0 0 1 54 0ZM199 128a27 27 0 0 1 54 0Z" fill="#182a5e"/>
  <LampAndBumper/>
  <Wheel x={85}/>
  <Wheel x={226}/>
}

view MilkFloat() {
  <path d="M50 38V100M190 38V100" stroke={cream} stroke-width="5"/>
  <path d="M190 128V36H252Q270 60 273 92V128Z" fill={cream}/>
  <path d="M42 40Q42 27 58 27H244Q256 27 260 40ZM44 98H273V128H44Z" fill="#3d8fb8"/>
  <path class="window" d="M202 46H248Q258 62 261 82H202Z"/>
  <Driver x={226} y={65}/>
  for bottle in 0..8 {
    <path d="M{59 + 16 * bottle} 98V76l3-7v-7h6v7l3 7V98Z" fill="#fff"/>
  }
  <text x="156" y="120" fill={cream}>"DAIRY"</text>
  <LampAndBumper/>
  <Wheel x={84} radius={14}/>
  <Wheel x={230} radius={14}/>
}

view Learner() {
  <path d="M102 130Q98 100 110 88L124 56H218L234 88Q274 90 273 110V130Z" fill="#5fae8b"/>
  <path d="M120 58Q122 48 140 48H204Q220 48 222 58Z" fill={cream}/>
  <path class="window" d="M130 62H166V88H119ZM172 62H214L226 88H172Z"/>
  <Driver x={192} y={72}/>
  <rect x="158" y="22" width="26" height="26" rx="2" fill="#fff"/>
  <path d="M166 27V41H178" fill="none" stroke="#d22f27" stroke-width="5"/>
  <LampAndBumper/>
  <Wheel x={132} radius={15}/>
  <Wheel x={236} radius={15}/>
}

view IceCreamVan() {
  <path d="M96 22L142 6V28Z" fill="#dda45c"/>
  <path d="M140 4q14-8 19 3q12-1 17 9q-8 2-12 8q-12 10-24 4Z" fill="#fffdf6"/>
  <path d="M44 100V42Q44 28 60 28H206Q218 28 223 42L238 84V100Z" fill={cream}/>
  <path d="M44 128V88H238Q273 88 273 108V128Z" fill="#ee8fae"/>
  <path class="window" d="M60 44H168V80H60ZM182 42H213L227 80H182Z"/>
  <path d="M58 46H170" stroke="#e0567f" stroke-width="12" stroke-dasharray="12.4"/>
  <Driver x={198} y={63}/>
  <text x="155" y="112" fill="#7a2444">"ICES"</text>
  <LampAndBumper/>
  <Wheel x={86}/>
  <Wheel x={228}/>
}

view BubbleCar() {
  <path d="M156 132Q146 96 180 62Q216 38 252 64Q280 96 272 132Z" fill="#f08a33"/>
  <path class="window" d="M170 94Q186 58 216 58Q250 60 262 94Z"/>
  <Driver x={220} y={77}/>
  <LampAndBumper/>
  <Wheel x={176} radius={12}/>
  <Wheel x={240} radius={13}/>
}

view CoalLorry() {
  for sack in 0..5 {
    <path
      d="M{20 + 31 * sack} 90q-5-30 6-42l-3-8h20l-3 8q11 12 6 42Z"
      fill="#2d2a31"
      stroke="#77707a"
    />
  }
  <path d="M14 82H180V116H14Z" fill="#96683c"/>
  <path
    d="M24 116H182V46Q182 34 196 34H222Q232 34 235 46L240 78Q272 78 273 98V126H24Z"
    fill="#2f6b47"
  />
  <path class="window" d="M191 44H226L231 77H191Z"/>
  <Driver x={206} y={60}/>
  <text x="112" y="106" fill={cream}>"COAL"</text>
  <LampAndBumper/>
  <Wheel x={58} radius={20} hub="#c9352d"/>
  <Wheel x={230} radius={20} hub="#c9352d"/>
}

view Steamroller() {
  <path class="steam" d="M218 10h.1M198 0h.1M174-4h.1"/>
  <path d="M66 28V90M170 28V80" stroke="#f7c945" stroke-width="4"/>
  <path d="M54 30Q118 10 184 30ZM214 76L211 24H231L228 76Z" fill={black}/>
  <Driver x={104} y={55}/>
  <path d="M60 72H236Q254 72 254 100H236V112H60Z" fill="#2f7a50"/>
  <path d="M162 72V112M186 72V112M210 72V112" stroke="#f7c945" stroke-width="3"/>
  <Wheel x={104} radius={36} hub="#c9352d"/>
  <Wheel x={252} radius={26} hub="#c9352d"/>
}

view Bus() {
  <rect x="4" y="-22" width="269" height="152" rx="16" fill="#c22d28"/>
  for pane in 0..6 {
    <path d="M{16 + 42 * pane}-10h35v30h-35ZM{16 + 42 * pane} 58h35v32h-35Z" fill="#ffe9a0"/>
  }
  <Driver x={240} y={73}/>
  <path d="M4 27H273V51H4Z" fill={cream}/>
  <text x="140" y="46" fill={black}>"6 · LAST BUS"</text>
  <LampAndBumper/>
  <Wheel x={62} radius={20}/>
  <Wheel x={222} radius={20}/>
}
