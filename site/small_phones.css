/* The whole layout of a small phone, which keeps the game in view without scrolling.

   Upright, a small phone is at most 640 wide and 700 high.
   On its side, it's 560 to 1000 wide and at most 500 high.

   A media query can't be given a name, so the blocks repeat those numbers, and no other sheet has
   them. This sheet comes before the views' own, so its selectors name a parent to outrank
   theirs. */

/* Upright or on its side. */
@media (max-width: 640px) and (max-height: 700px),
  (560px <= width <= 1000px) and (max-height: 500px) {
  main { --child: 64px; }
  .skyline > header { row-gap: 4px; padding-block: 4px 2px; }

  /* There may be no upstairs, so Nan leans in over the menu. */
  .skyline .nan { inset: 2px 4px auto; }
  .nan svg { width: 40px; }
  .nan .speech { padding-block: 4px; }
  .nan p { font-size: .75rem; }

  .touchline .panel { row-gap: 4px; padding-block: 4px 6px; }
  .panel h2 { font-size: .95rem; line-height: 1.6rem; }
  .panel p, .panel .treble, .panel .day { font-size: .8rem; }
  .panel .buttons { flex-wrap: nowrap; }
  .panel button { white-space: normal; }
  .touchline aside { min-height: 52px; padding: 2px 12px; }
  .touchline q { font-size: .75rem; }

  /* Messages go over the menu, where there's room for two above the signs. The page's own are
     toasts, newest first. Stet's, such as that a save has failed, is a notice in #notices. */
  :root {
    --message-inset: 2px 4px auto auto;
    --message-width: calc(100vw - 8px);
    --message-height: 34px;
  }

  .toasts, #notices { width: var(--message-width); max-width: 26rem; margin: 0; }
  :root .toasts { --toasts-inset: var(--message-inset); gap: 0; }
  #notices { inset: var(--message-inset); align-content: safe center; }
  #notices > * { margin: 0 6px 0 0; }

  .toast, #notices {
    height: var(--message-height);
    padding: 0 4px 0 10px;
    overflow-y: auto;
    font-size: .75rem;
    line-height: 1.2;
  }

  .toast { align-items: safe center; margin: 0 0 2px; }

  /* With no notice, the two newest toasts show, and older ones wait until those are dismissed. */
  .toast ~ .toast ~ .toast { display: none; }

  /* A notice takes the first place, and only the newest toast shows below it. */
  :root:has(#notices > *) .toasts { margin-top: calc(var(--message-height) + 2px); }
  :root:has(#notices > *) .toast ~ .toast { display: none; }
}

/* Upright, and too tall to count as on its side. Nan needs the menu's place, so while she's
   speaking there's room for one message, over the commentary. */
@media (max-width: 640px) and (500px < height <= 700px) {
  :root:has(.nan) { --message-inset: auto 4px 2px auto; --message-height: 46px; }

  /* With no notice, only the newest toast shows. */
  :root:has(.nan) .toast ~ .toast { display: none; }

  /* A notice shows alone. */
  :root:has(.nan):has(#notices > *) .toast { display: none; }
}

/* On its side, or on any screen that's too narrow for the shops, they scroll sideways. Where the
   screen is short as well, the upper floors give way, down to the top of the signs. */
@media (max-width: 915px), (560px <= width <= 1000px) and (max-height: 500px) {
  .skyline .terrace {
    flex: 1 0 auto;
    align-items: end;
    justify-content: start;
    height: calc(var(--narrow-shop) * .69);
    max-height: calc(var(--narrow-shop) * 1.15);
    overflow: auto hidden;
    scrollbar-width: none;
    scroll-behavior: smooth;
  }

  .terrace .shop { width: var(--narrow-shop); }
  .terrace .house { display: none; }
}

/* On its side. The panel is beside the street, and the crowd runs under them both. */
@media (560px <= width <= 1000px) and (max-height: 500px) {
  :root {
    --touchline: 34vw;
    --message-height: 50px;
    --message-width: calc(var(--touchline) - 8px);
  }

  body main {
    --child: min(17vh, 9vw);
    display: grid;
    grid-template: 1fr auto auto / minmax(0, 1fr) var(--touchline);
  }

  main .scene { display: grid; grid-area: 1 / 1 / -1 / -1; grid-template: subgrid / subgrid; }
  .scene .skyline { overflow-x: clip; }
  .scene .road { grid-area: 2 / 1; }

  /* The crowd stays in one row, even while it's wanted. */
  .scene .crowd {
    --seat-width: min(100vw / 26.6, var(--child) * .5);
    grid-area: 3 / 1 / auto / -1;
  }

  /* The masthead only has room for one row. */
  .skyline > header {
    grid-template-columns: auto 1fr auto;
    align-items: center;
    gap: 6px;
    padding: 2px 6px;
  }

  .skyline h1 { padding-inline: 1em; font-size: .6rem; text-align: center; white-space: normal; }

  .skyline .scoreboard {
    grid-area: auto;
    display: grid;
    justify-content: center;
    padding-block: 0;
    font-size: .74rem;
  }

  /* The doorsteps give way too. */
  .skyline .terrace {
    height: calc(var(--narrow-shop) * .6);
    max-height: calc(var(--narrow-shop) * 1.06);
  }

  .terrace .shop { margin-bottom: calc(var(--narrow-shop) * -.09); }

  /* The buttons keep their place at the bottom, however long the commentary is. */
  main .touchline {
    z-index: 1;
    display: flex;
    flex-direction: column-reverse;
    grid-area: 1 / 2 / 3;
    contain: size;
    overflow-y: auto;
  }

  .touchline .panel { padding-inline: 8px; }
  .panel .buttons { flex: 1 1 auto; gap: 6px; }
  .panel button { flex: 1 1 auto; min-width: 0; padding: 0 4px; font-size: .8rem; }
  .panel button svg, .touchline aside svg { display: none; }
  .touchline aside { flex: 1 0 auto; }

  /* If this changed width with its label, a double click could land on "Take back". */
  .panel .primary { flex: 0 0 32%; }
}
