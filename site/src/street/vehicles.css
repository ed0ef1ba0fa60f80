svg {
  display: block;
  width: 100%;
  overflow: visible;
  animation: tick-over .16s infinite alternate;
}

text { font: 700 19px var(--font-heading); letter-spacing: 2px; text-anchor: middle; }

.window { fill: #cfe8f2; }

.spokes {
  stroke: #27213080;
  stroke-width: 2.5;
  animation: turn .7s infinite linear var(--wheels, paused);
}

.glove {
  stroke: #fff;
  stroke-width: 6;
  stroke-linecap: round;
  transform-origin: 15px 17px;
  animation: wave .5s infinite alternate ease-in-out;
}

.steam { stroke: #ffffffb0; stroke-width: 22; stroke-linecap: round; animation: puff .9s infinite; }

@keyframes tick-over { to { translate: 0 -1px; } }
@keyframes turn { to { rotate: 360deg; } }
@keyframes wave { from { rotate: -15deg; } to { rotate: 25deg; } }
@keyframes puff { to { translate: -22px -10px; opacity: 0; } }
