.terrace { position: relative; display: flex; justify-content: center; overflow-x: clip; }

.shop, .house {
  flex: none;
  width: min(var(--shop), 100vw / (var(--shops) + .1));
  overflow: visible;
}

.roof { fill: var(--snow, #4d5366); }
.slates { stroke: var(--trodden-snow, #3d4254); }

/* One very wide dashed line makes all the courses of bricks. */
.mortar { stroke: #3a1d1420; stroke-width: 200; stroke-dasharray: 1 6; }
.gloom { fill: #241850; opacity: var(--gloom); transition: opacity 3s; }

/* The lights come on upstairs with two cars to come. */
.glass {
  fill: color-mix(in srgb, #ffd873 clamp(0%, var(--evening) * 600% - 300%, 100%), #46607a);
  transition: fill 3s;
}

/* Once the shops no longer fit, they scroll sideways. Where the screen is short as well, the
   upper floors give way, down to the top of the signs. */
@media (max-width: 915px), (560px <= width <= 1000px) and (max-height: 500px) {
  .terrace {
    flex: 1 0 auto;
    align-items: end;
    justify-content: start;
    height: calc(var(--narrow-shop) * .69);
    max-height: calc(var(--narrow-shop) * 1.15);
    overflow: auto hidden;
    scrollbar-width: none;
    scroll-behavior: smooth;
  }

  .shop { width: var(--narrow-shop); }
  .house { display: none; }
}

/* With a phone on its side, the doorsteps give way too. */
@media (560px <= width <= 1000px) and (max-height: 500px) {
  .terrace { height: calc(var(--narrow-shop) * .6); max-height: calc(var(--narrow-shop) * 1.06); }
  .shop { margin-bottom: calc(var(--narrow-shop) * -.09); }
}
