main {
  display: flex;
  flex-direction: column;
  min-height: 100dvh;
  background: var(--paper);
  color: var(--ink);
  outline: none;
  touch-action: manipulation;
}

.winter { --snow: #f4f8fc; --trodden-snow: #d3dfea; }

.scene, .skyline {
  position: relative;
  display: flex;
  flex: 1;
  flex-direction: column;
  justify-content: space-between;
}

.scene {
  --gloom: calc(var(--evening) * var(--evening) * .45);
  isolation: isolate;
  overflow-x: clip;
}

/* With a phone on its side, the panel is beside the street, and the crowd runs under them both. */
@media (560px <= width <= 1000px) and (max-height: 500px) {
  main { display: grid; grid-template: 1fr auto auto / minmax(0, 1fr) var(--touchline); }
  .scene { display: grid; grid-area: 1 / 1 / -1 / -1; grid-template: subgrid / subgrid; }
  .skyline { overflow-x: clip; }

  /* The buttons keep their place at the bottom, however long the commentary is. */
  .touchline {
    z-index: 1;
    display: flex;
    flex-direction: column-reverse;
    grid-area: 1 / 2 / 3;
    contain: size;
    overflow-y: auto;
  }
}
