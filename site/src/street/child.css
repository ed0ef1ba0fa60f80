svg { display: block; width: 100%; overflow: visible; }

.shirt { fill: var(--shirt, var(--kit)); }
.sleeve { stroke: var(--shirt, var(--kit)); stroke-width: 9; }
.socks { stroke: var(--shirt, var(--kit)); stroke-width: 8; }

.arm {
  stroke-linecap: round;
  transform-origin: 14px 42px;
  rotate: var(--arms, 0deg);
  transition: rotate .3s;
}

.cheeks, .eyes, .smile { fill: none; stroke: var(--ink); stroke-linecap: round; }
.cheeks { stroke: #e2574c44; stroke-width: 6; }
.eyes { stroke-width: 3; }
.smile { stroke-width: 1.4; }

text {
  font: 800 29px "Arial Rounded MT Bold", Verdana, "DejaVu Sans", sans-serif;
  text-anchor: middle;
  fill: var(--letter, #fff);
}
