/* Where the shops don't fit, site/small_phones.css has them scroll. */
.terrace { position: relative; display: flex; justify-content: center; overflow-x: clip; }

.shop, .house {
  flex: none;
  width: min(var(--shop), 100vw / (var(--shops) + .1));
  overflow: visible;
}

.roof { fill: var(--snow, #4d5366); }
.slates { stroke: var(--trodden-snow, #3d4254); }

/* One very wide dashed line makes all the courses of bricks. */
.mortar { stroke: #3a1d1420; stroke-width: 200; stroke-dasharray: 1 6; }
.gloom { fill: #241850; opacity: var(--gloom); transition: opacity 3s; }

/* The lights come on upstairs with two cars to come. */
.glass {
  fill: color-mix(in srgb, #ffd873 clamp(0%, var(--evening) * 600% - 300%, 100%), #46607a);
  transition: fill 3s;
}
