.bunting {
  position: absolute;
  bottom: calc(var(--shop) * .68);
  width: 100%;
  min-width: 915px;
  height: calc(var(--shop) * .3);
  pointer-events: none;
  animation: hang .7s ease-out;
}

.confetti {
  position: absolute;
  z-index: 9;
  inset: 0;
  display: grid;
  place-items: start center;
  overflow: hidden;
  pointer-events: none;
}

i {
  position: absolute;
  top: -20px;
  width: 8px;
  height: 13px;
  animation: fall calc(2.4s + var(--lateness) * .05s) calc(var(--lateness) * .09s) ease-in;
}

strong {
  margin-top: .35em;
  color: var(--gold);
  font: 700 min(20vw, 10rem) / 1 var(--font-heading);
  text-shadow: -2px 2px #8a2c14, -4px 4px #8a2c14, -6px 6px #8a2c14, -9px 9px #0c0810;
  opacity: 0;
  animation: roar 2.8s ease-out;
}

@keyframes hang { from { translate: 0 -30px; opacity: 0; } }
@keyframes fall { to { transform: translate(50px, 100vh) rotate3d(1, 2, 1, 900deg); } }
@keyframes roar { from { scale: .2; } 15%, 80% { opacity: 1; scale: 1; rotate: -4deg; } }
