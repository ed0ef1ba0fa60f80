@import "stet/look";

@palette { color: #b5302a; gray: warm }

:root {
  --font-heading: Georgia, "Iowan Old Style", "DejaVu Serif", serif;
  --font-chalk: "Chalkboard SE", "Segoe Print", "Comic Sans MS", "DejaVu Sans", sans-serif;
  --ink: #272130;
  --paper: #fbf2dc;
  --chalk: #fdfaf0;
  --gold: #f7c945;
  --kit: #c9352d;

  /* The whole street is measured by the height of a child and the width of a shop. */
  --child: clamp(70px, min(17vh - 34px, 46px + 6vw), 170px);
  --shop: max(150px, min(100vw / 6.1, 34.5vh - 68px));
}

/* In their usual corner, toasts would cover the buttons. */
.toasts { --toasts-inset: 4rem 1rem auto auto; }

/* A small phone, upright or on its side. A toast goes over the menu, to stay clear of the signs. */
@media (max-width: 640px) and (max-height: 700px),
  (560px <= width <= 1000px) and (max-height: 500px) {
  :root { --child: 64px; }
  .toasts { --toasts-inset: 4px 4px auto auto; font-size: .8rem; }
}

/* On its side, the street shares the width with the panel. */
@media (560px <= width <= 1000px) and (max-height: 500px) {
  :root {
    --child: min(17vh, 9vw);
    --touchline: 34vw;
  }

  .toasts { max-width: var(--touchline); }
}

@media (prefers-reduced-motion: reduce) {
  *, ::before, ::after { animation: none !important; transition: none !important; }
}
