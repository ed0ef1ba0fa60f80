.terrace { position: relative; display: flex; justify-content: center; overflow-x: clip; }
.shop, .house { flex: none; width: var(--shop); overflow: visible; }

/* One very wide dashed line makes all the courses of bricks. */
.mortar { stroke: #3a1d1420; stroke-width: 200; stroke-dasharray: 1 6; }
.glass { fill: #46607a; }

/* Once the shops no longer fit, they scroll sideways. */
@media (max-width: 915px) {
  .terrace { justify-content: start; overflow-x: auto; scrollbar-width: none; scroll-behavior: smooth; }
  .shop { width: var(--narrow-shop); }
  .house { display: none; }
}
