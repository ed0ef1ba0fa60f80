header {
  position: relative;
  z-index: 1;
  display: grid;
  grid-template-columns: 1fr auto 1fr;
  align-items: start;
  gap: 8px 12px;
  padding: 10px 16px 0;
}

/* The title is an enamel street sign. */
h1 {
  justify-self: start;
  margin: 0;
  padding: .45em .8em;
  border-radius: 8px;
  outline: 2px solid var(--ink);
  outline-offset: -5px;
  background: var(--chalk);
  box-shadow: 0 3px 0 #0003;
  font: 700 clamp(.6rem, 2.9vw, 1.15rem) / 1.3 var(--font-heading);
  letter-spacing: .03em;
  text-transform: uppercase;
  white-space: nowrap;
}

.scoreboard {
  display: grid;
  justify-items: center;
  padding: 4px 16px;
  border-radius: 8px;
  background: #272130d8;
  color: var(--chalk);
  font-size: .88rem;
}

p { margin: 0; line-height: 1.45; white-space: nowrap; }
.clock { display: flex; align-items: center; }
.clock span { display: flex; margin-right: 3px; color: var(--gold); transition: opacity 1s; }
.clock span:last-of-type { margin-right: 8px; }
.passed { opacity: .25; }
.winter { color: #bfe6ff; font-weight: 700; }

.winter-switch {
  position: absolute;
  top: calc(100% + 4px);
  left: 50%;
  display: flex;
  align-items: center;
  gap: 6px;
  min-height: 36px;
  padding-inline: 10px;
  border-radius: 8px;
  background: var(--chalk);
  box-shadow: 0 2px 0 #0002;
  font-size: .88rem;
  white-space: nowrap;
  translate: -50%;
}

nav { display: flex; justify-self: end; gap: 6px; }

button {
  min-height: 36px;
  padding-inline: 10px;
  background: #fdfaf0e0;
  box-shadow: 0 2px 0 #0002;
  color: var(--ink);
  white-space: nowrap;
}

button:hover { background: #fff; }
.marked { position: relative; }

.marked::after {
  content: "";
  position: absolute;
  inset: -2px -2px auto auto;
  width: 13px;
  height: 13px;
  border: 2px solid var(--chalk);
  border-radius: 50%;
  background: var(--kit);
}

@media (max-width: 1270px) {
  .caption { display: none; }
}

@media (max-width: 915px) {
  header { grid-template-columns: 1fr auto; padding: 8px 8px 0; }

  .scoreboard {
    grid-area: 2 / 1 / 3 / 3;
    display: flex;
    flex-wrap: wrap;
    justify-content: space-between;
    padding-inline: 8px;
    font-size: .74rem;
  }

  .clock span { margin-right: 1px; }
  nav { gap: 4px; }
  button { padding-inline: 8px; }
}
