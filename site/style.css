@import "stet/look";

@palette { color: #b5302a; gray: warm }

:root {
  --font-heading: Georgia, "Iowan Old Style", "DejaVu Serif", serif;
  --font-chalk: "Chalkboard SE", "Segoe Print", "Comic Sans MS", "DejaVu Sans", sans-serif;
  --ink: #272130;
  --paper: #fbf2dc;
  --chalk: #fdfaf0;
  --gold: #f7c945;
  --kit: #c9352d;

  /* The whole street is measured by the height of a child and the width of a shop. */
  --child: clamp(70px, min(17vh - 34px, 46px + 6vw), 170px);
  --shop: max(150px, min(100vw / 6.1, 34.5vh - 68px));
}

/* In their usual corner, toasts would cover the buttons. */
.toasts { --toasts-inset: 4rem 1rem auto auto; }

/* A small phone, upright or on its side. Messages go over the menu, where there's room for two
   above the signs. Stet's own, such as that a save has failed, is in #notices and comes first.
   Older toasts wait until those are dismissed. */
@media (max-width: 640px) and (max-height: 700px),
  (560px <= width <= 1000px) and (max-height: 500px) {
  :root {
    --child: 64px;
    --message-inset: 2px 4px auto auto;
    --message-width: calc(100vw - 8px);
    --message-height: 34px;
  }

  .toasts, #notices { width: var(--message-width); max-width: 26rem; margin: 0; }
  .toasts { --toasts-inset: var(--message-inset); gap: 0; }
  #notices { inset: var(--message-inset); align-content: safe center; }
  #notices > * { margin: 0 6px 0 0; }

  .toast, #notices {
    height: var(--message-height);
    padding: 0 4px 0 10px;
    overflow-y: auto;
    font-size: .75rem;
    line-height: 1.2;
  }

  .toast { align-items: safe center; margin: 0 0 2px; }
  :root:has(#notices > *) .toasts { margin-top: calc(var(--message-height) + 2px); }
  :nth-child(n + 3 of .toast), :root:has(#notices > *) .toast ~ .toast { display: none; }
}

/* Upright, Nan needs the menu's place too, so one message at a time goes over the commentary. */
@media (max-width: 640px) and (500px < height <= 700px) {
  :root:has(.nan) { --message-inset: auto 4px 2px auto; --message-height: 46px; }
  :root:has(.nan) .toast ~ .toast, :root:has(.nan):has(#notices > *) .toast { display: none; }
}

/* On its side, the street shares the width with the panel. */
@media (560px <= width <= 1000px) and (max-height: 500px) {
  :root {
    --child: min(17vh, 9vw);
    --touchline: 34vw;
    --message-height: 50px;
    --message-width: calc(var(--touchline) - 8px);
  }
}

@media (prefers-reduced-motion: reduce) {
  *, ::before, ::after { animation: none !important; transition: none !important; }
}
