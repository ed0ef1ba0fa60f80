@import "stet/look";
@import "./small_phones.css";

@palette { color: #b5302a; gray: warm }

:root {
  --font-heading: Georgia, "Iowan Old Style", "DejaVu Serif", serif;
  --font-chalk: "Chalkboard SE", "Segoe Print", "Comic Sans MS", "DejaVu Sans", sans-serif;
  --ink: #272130;
  --paper: #fbf2dc;
  --chalk: #fdfaf0;
  --gold: #f7c945;
  --kit: #c9352d;

  /* The whole street is measured by the height of a child and the width of a shop. */
  --child: clamp(70px, min(17vh - 34px, 46px + 6vw), 170px);
  --shop: max(150px, min(100vw / 6.1, 34.5vh - 68px));
}

/* In their usual corner, toasts would cover the buttons. */
.toasts { --toasts-inset: 4rem 1rem auto auto; }

@media (prefers-reduced-motion: reduce) {
  *, ::before, ::after { animation: none !important; transition: none !important; }
}
