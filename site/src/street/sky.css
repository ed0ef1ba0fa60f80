/* --evening runs from 0 with six cars to come, to 1 at dusk. */
.sky, .stars, .sky::before { position: absolute; inset: 0; }
.sky { overflow: hidden; transition: background-color 3s, color 3s; }

/* A gradient can't fade from one color to another, but a masked color can. */
.sky::before {
  content: "";
  background: currentColor;
  mask-image: linear-gradient(transparent, #000 calc(100% - var(--shop)));
}

.stars {
  background:
    radial-gradient(1.5px 1.5px at 20px 16px, #fff, transparent) 0 0 / 137px 61px,
    radial-gradient(2px 2px at 70px 44px, #fff, transparent) 0 0 / 223px 97px;
  opacity: calc(var(--evening) * 3 - 2);
  transition: opacity 3s;
}

.sun {
  position: absolute;
  left: calc(27% + var(--evening) * 5%);
  top: calc(8px + var(--evening) * (100% - var(--shop) * 1.1));
  width: 54px;
  aspect-ratio: 1;
  border-radius: 50%;
  background: hsl(calc(54 - var(--evening) * 36) 100% 74%);
  box-shadow: 0 0 44px 16px #ffe9a880;
  transition: left 3s, top 3s, background 3s;
}

.cloud {
  position: absolute;
  top: calc(2% + var(--cloud) * 5%);
  left: -170px;
  width: calc(160px - var(--cloud) * 24px);
  fill: #fff;
  opacity: calc(.8 - var(--evening) * .6);
  animation: drift 240s calc(var(--cloud) * -67s - 50s) infinite linear;
}

.lamp {
  position: absolute;
  z-index: 6;
  left: 1%;
  bottom: 5%;
  width: calc(var(--child) * .42);
  pointer-events: none;
}

.right { left: auto; right: 1%; }
.lamp svg { position: relative; display: block; }

.flame {
  fill: color-mix(in srgb, #ffe27a calc(var(--evening) * 100%), #cfe0e4);
  transition: fill 3s;
}

.lamp::before {
  content: "";
  position: absolute;
  inset: -45% -180% 20%;
  background: radial-gradient(closest-side, #ffe08aa0, transparent);
  opacity: calc(var(--evening) * 2 - 1);
  transition: opacity 3s;
}

@media (max-width: 1000px) {
  .lamp { display: none; }
}

@keyframes drift { to { translate: calc(100vw + 340px); } }
