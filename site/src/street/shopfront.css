text { font-family: var(--font-heading); font-weight: 700; text-anchor: middle; }

.woodwork, .glass { transition: fill .8s; }
.glass { fill: #46607a; }
.lit { fill: #ffe9b0; }
.fascia { fill: #00000048; stroke: #ffffff30; }
.gilded { stroke: #e3b341; }
.panels { fill: none; stroke: #00000048; stroke-width: 2; }

.whitewash {
  fill: none;
  stroke: #ffffff50;
  stroke-width: 13;
  stroke-linecap: round;
  stroke-linejoin: round;
}

.gloom { fill: #241850; opacity: var(--gloom); transition: opacity 3s; }
.notice { font-size: 10px; fill: #8b3a30; }

.name { font-size: 27px; }
.shadow { fill: #0c0810; }
.shade { fill: #8a2c14; }
.gold { fill: url(#gold-leaf); }
.trade { font-size: 10px; letter-spacing: 1.3px; fill: #fbe3a0; }
.flourish { fill: none; stroke: #e3b341; stroke-linecap: round; }

.lettering { animation: paint 1.8s .5s backwards linear; }
.brush { opacity: 0; animation: sweep 1.8s .5s linear; }
.brush path { animation: dab .13s 18 alternate; }
.display { font-size: 28px; animation: stock .8s .3s backwards; }

@keyframes paint { from { clip-path: inset(0 100% 0 0); } to { clip-path: inset(0); } }
@keyframes sweep { from { opacity: 1; } to { opacity: 1; transform: translateX(172px); } }
@keyframes dab { to { transform: translateY(-14px); } }
@keyframes stock { from { opacity: 0; } }
