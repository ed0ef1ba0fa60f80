.road {
  --pitch: min(100% - 28px, var(--child) * .92 * var(--columns));
  --run-up: max(22px, (100% - var(--pitch)) / 2);
  --flags: var(--trodden-snow, #c4b9a3);
  position: relative;
  overflow-x: clip;
  height: calc(var(--child) * 2.8);
  user-select: none;
  box-shadow: inset 0 0 0 100vmax rgb(36 24 80 / var(--gloom));
  transition: box-shadow 3s;
  background:
    linear-gradient(
      #00000030, transparent 3% 13%,
      #e2d9c6 13% 14.5%, #8d8579 14.5% 16.5%, #44444f 16.5%, #5b5b67 20%, #666570 75%,
      #e2d9c6 75% 78%, transparent 78%
    ),
    repeating-linear-gradient(100deg, var(--flags) 0 68px, #a99e8a 69px 70px, var(--flags) 71px);
}

.car {
  position: absolute;
  z-index: 4;
  bottom: calc(var(--child) * 1.02);
  width: calc(var(--child) * 2.9);
  translate: -100%;
  pointer-events: none;
}

.car[data-progress=waiting] { left: calc(var(--run-up) * .9); animation: arrive 1.3s ease-out; }

.car[data-progress=passing] {
  left: calc(100% + var(--child) * 3);
  transition: left 3.4s cubic-bezier(.35, .1, .8, .8), width 1s ease-in-out;
  --wheels: running;
}

/* If the children run on early, the car puts its foot down. */
.car[data-progress=gone] { left: calc(100% + var(--child) * 4); transition: left .3s; }

.shout {
  position: absolute;
  z-index: 2;
  top: calc(var(--child) * -.54);
  right: calc(100% - var(--run-up) + 12px);
  margin: 0;
  padding: .1em .5em;
  border-radius: .6em;
  background: var(--chalk);
  color: var(--kit);
  font: 800 calc(var(--child) * .28) / 1.3 var(--font-heading);
  text-transform: uppercase;
  rotate: -6deg;
  filter: drop-shadow(0 3px 0 #0004);
  pointer-events: none;
  animation: shout .4s .5s backwards cubic-bezier(.3, 1.8, .6, 1);
}

.shout::after {
  content: "";
  position: absolute;
  inset: 95% -.2em -.6em auto;
  width: 1.3em;
  background: inherit;
  clip-path: polygon(0 0, 55% 0, 100% 100%);
}

.aim {
  position: absolute;
  top: 44%;
  left: calc(var(--run-up) + var(--pitch) + var(--child) * .6);
  width: 9.5em;
  margin: 0;
  color: #fdfaf0d0;
  font: 700 calc(var(--child) * .17) / 1.35 var(--font-chalk);
  text-align: center;
  translate: 0 -50%;
  rotate: -4deg;
}

@media (max-width: 1000px) {
  /* The team closes up, as far as shoulder to shoulder, to leave a bay for the waiting car. There's
     always room beyond the goal line, for the word GOAL. */
  .road {
    --bay: calc(var(--child) * 1.6);
    --beyond: max(22px, var(--child) * .31);
    --closed-up: max(var(--child) * .6 * var(--columns), 100% - var(--beyond) - var(--bay));
    --pitch: min(100% - 44px, var(--child) * .92 * var(--columns), var(--closed-up));
    --run-up: clamp((100% - var(--pitch)) / 2, var(--bay), 100% - var(--pitch) - var(--beyond));
  }

  /* It's drawn small enough for most of it to fit the bay, and grows as it comes through. */
  .car[data-progress=waiting] {
    left: calc(var(--run-up) * .96);
    width: min(var(--child) * 2.9, var(--run-up) * 1.25);
  }

  .aim {
    top: auto;
    bottom: 25.5%;
    left: 0;
    width: calc(100% - var(--child));
    font-size: 11px;
    translate: none;
    rotate: none;
  }

  .road:has(:global(.player[data-lane=near])) .aim { opacity: 0; }
  .shout { top: calc(var(--child) * -.66); right: auto; left: 6px; }
}

/* If this animated `left`, a car that was waved through as it arrived would skip its drive. */
@keyframes arrive { from { transform: translateX(-40vw); } }
@keyframes shout { from { scale: 0; } }
