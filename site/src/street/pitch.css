.pitch { position: absolute; inset: 0 auto 0 var(--run-up); width: var(--pitch); }

.pitch > * {
  position: absolute;
  left: calc((var(--column) + .5) / var(--columns) * 100%);
  translate: -50%;
  min-width: 0;
  padding: 0;
  background: none;
  opacity: 1;
  -webkit-tap-highlight-color: transparent;
}

button:enabled { cursor: pointer; }
button:disabled { cursor: default; }
button:focus-visible { outline: 3px solid var(--chalk); border-radius: 12px; }

.player {
  width: calc(var(--child) * .577);
  transition: left .4s ease-in-out, top .34s cubic-bezier(.3, -.35, .5, 1.3);
}

.player[data-lane=far] { top: calc(var(--child) * -.7); z-index: 3; }
.player[data-lane=road] { top: calc(var(--child) * .48); z-index: 5; }
.player[data-lane=near] { top: calc(var(--child) * 1.72); z-index: 6; }

.player:enabled { touch-action: none; }

/* The pointer passes through a child who's held, so that letting go isn't a click on them. */
.player.held {
  --arms: 140deg;
  z-index: 9;
  left: calc(var(--across) * 100%);
  top: calc(var(--down) * 100% - var(--child) / 2);
  transition: none;
  pointer-events: none;
}

.player::before {
  content: "";
  position: absolute;
  inset: auto 4% -4%;
  height: 10%;
  border-radius: 50%;
  background: #0004;
}

.body {
  position: relative;
  display: block;
  animation: fidget 1.3s calc(var(--column) * -.37s) infinite alternate ease-in-out;
  transform-origin: bottom;
}

.carrier { --shirt: var(--gold); --letter: var(--ink); }
.newcomer { --shirt: #3f7f9c; animation: run-in .35s ease-out; }
.newcomer.held { animation-duration: 0s; }

.ball {
  position: absolute;
  right: -18%;
  bottom: -3%;
  width: 46%;
  animation: keep-up .42s infinite alternate ease-out;
}

.saluting { --arms: 115deg; }
.cheering { --arms: 132deg; }
.cheering .body { animation: leap .34s calc(var(--column) * -.13s) infinite alternate ease-out; }
.cheering .ball { animation: shoot .9s forwards ease-out; }

.spot {
  top: calc(var(--child) * .9);
  width: calc(88% / var(--columns));
  height: calc(var(--child) * .87);
  padding-top: calc(var(--child) * .7);
  font: 700 calc(var(--child) * .14) / 1 var(--font-chalk);
  text-align: center;
  color: #fdfaf0b0;
}

.spot::before {
  content: "";
  position: absolute;
  inset: 50% 0 23%;
  border: 2px dashed;
  border-radius: 50%;
}

.spot.in-reach { color: var(--gold); }
.spot.in-reach::before { border-style: solid; }
.spot.ahead::before { border-width: 4px; background: #f7c94570; box-shadow: 0 0 8px; }

.spot.next::after {
  content: "";
  position: absolute;
  inset: 24% 39% 58%;
  background: var(--chalk);
  clip-path: polygon(0 0, 100% 0, 50% 100%);
  animation: beckon .6s infinite alternate ease-in-out;
}

.goal {
  top: calc(var(--child) * .46);
  width: calc(var(--child) * .9);
  max-width: max(110% / var(--columns), 50px);
  height: calc(var(--child) * 1.6);
  pointer-events: none;
  overflow: visible;
}

.goal-line { stroke: #fdfaf0b0; stroke-width: 2.5; stroke-dasharray: 14 3 6 2; }
.goal text { font: 700 15px var(--font-chalk); fill: var(--chalk); text-anchor: middle; }

.arrow {
  display: grid;
  justify-items: center;
  width: calc(100% / var(--columns));
  height: var(--child);
  z-index: 2;
}

.arrow[data-lane=far] { top: calc(var(--child) * -.66); align-items: end; }
.arrow[data-lane=near] { top: calc(var(--child) * 1.62); align-items: start; rotate: 180deg; }

.arrow svg {
  width: calc(var(--child) * .32);
  border-radius: 50%;
  background: #fffdf6e0;
  fill: none;
  stroke: var(--kit);
  stroke-width: 3;
  stroke-linecap: round;
  stroke-linejoin: round;
  transition: scale .15s;
}

@media (min-width: 1001px) {
  .goal { translate: -22%; }
  .goal text { translate: 100px -6px; }
}

/* The word is chalked down the far side of the line, where no child stands. */
@media (max-width: 1000px) {
  .goal text {
    font-size: 21px;
    writing-mode: vertical-rl;
    text-orientation: upright;
    translate: 77px -73px;
  }
}

/* There's no room to shoot past the word, so the ball stops on the line. */
@media (max-width: 700px) {
  .ball { right: -10%; }
  .cheering .ball { animation: none; }
}

@media (hover: hover) {
  .player:enabled:hover { --arms: 35deg; }
  .arrow:hover svg { scale: 1.25; }
}

@keyframes fidget { from { rotate: -1.5deg; } to { rotate: 1.5deg; } }
@keyframes keep-up { to { translate: 0 -28%; rotate: 25deg; } }
@keyframes beckon { to { translate: 0 50%; } }
@keyframes run-in { from { transform: translateY(170%); opacity: 0; } }
@keyframes leap { to { translate: 0 -16%; } }
@keyframes shoot { to { translate: min(330%, (100vw - 380px) / 5); rotate: 720deg; } }
