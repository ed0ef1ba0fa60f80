.terrace { position: relative; display: flex; justify-content: center; overflow: hidden; }
.shop, .house { flex: none; width: var(--shop); overflow: visible; }

text { font-family: var(--font-heading); font-weight: 700; text-anchor: middle; }

/* One very wide dashed line makes all the courses of bricks. */
.mortar { stroke: #3a1d1420; stroke-width: 200; stroke-dasharray: 1 6; }
.glass { fill: #46607a; }
.woodwork { fill: var(--paint, #8b8a80); transition: fill 1s; }
.fascia { fill: #00000040; stroke: #ffffff30; }
.panels { fill: none; stroke: #00000048; stroke-width: 2; }
.whitewash { fill: none; stroke: #ffffff50; stroke-width: 13; stroke-linecap: round; stroke-linejoin: round; }
.to-let { font-size: 10px; fill: #8b3a30; }

/* Once the shops no longer fit, they scroll sideways. */
@media (max-width: 915px) {
  .terrace { justify-content: start; overflow-x: auto; scrollbar-width: none; scroll-behavior: smooth; }
  .house { display: none; }
}
