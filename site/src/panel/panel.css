.panel {
  display: flex;
  flex-wrap: wrap;
  align-items: center;
  gap: 8px 24px;
  width: min(100%, 1180px);
  margin-inline: auto;
  padding: 10px 20px;
}

.task { flex: 1 1 20rem; }
h2 { margin: 0; font-size: 1.25rem; line-height: 2rem; }

/* Balanced lines would break "1 over par" after its number. */
.score { text-wrap: wrap; }

p { margin: 2px 0 0; color: #574c47; line-height: 1.35; }

.letters {
  display: inline-flex;
  align-items: center;
  justify-content: center;
  gap: 4px;
  min-width: 3.2rem;
  padding: 0 10px;
  border-radius: 6px;
  background: #e9dcbc;
  letter-spacing: .08em;
  vertical-align: top;
}

.is-word { background: #22593f; color: #ffe590; }

.buttons { display: flex; flex-wrap: wrap; gap: 8px; }
button { min-height: 44px; font-weight: 600; }
button:not(.primary) { background: #e9dcbc; }
button:not(.primary):enabled:hover { background: #dfcfa6; }
.primary { min-width: 9.5rem; }
.treble, .day { display: flex; align-items: center; gap: 6px; color: #8a5a00; }

aside {
  display: flex;
  align-items: center;
  justify-content: center;
  gap: 10px;
  min-height: 42px;
  padding: 6px 16px;
  background: var(--ink);
  color: var(--gold);
}

aside :global(svg) { flex: none; }
q { color: var(--paper); font: italic .98rem / 1.3 var(--font-heading); }

@media (max-width: 640px) {
  .panel { padding-inline: 12px; }
  aside { min-height: 64px; }
  q { font-size: .8rem; }
  h2 { font-size: 1.05rem; }
  p { min-height: 2.7em; font-size: .9rem; }
  .buttons, button { flex: 1 1 auto; }

  /* The look's larger text for a touch screen wouldn't fit three buttons in a row. */
  button { padding-inline: 8px; font-size: .875rem; }
  button :global(svg) { display: none; }
  .primary { min-width: 8.5rem; }
}
