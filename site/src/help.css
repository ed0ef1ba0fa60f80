.help { width: min(54rem, 100vw - 16px); max-width: none; background: var(--paper); }
h2, h3 { font-family: var(--font-heading); outline: none; }
h3 { margin: 10px 0 2px; }

ol {
  display: grid;
  grid-template-columns: repeat(auto-fit, minmax(14rem, 1fr));
  gap: 18px;
  padding: 0;
  list-style: none;
}

li, li p { margin: 0; }

.diagram {
  padding: 6px 0;
  border-radius: 8px;
  background: linear-gradient(#c4b9a3 34%, #5b5b67 0 68%, #c4b9a3 0);
}

.lane { display: flex; align-items: center; justify-content: center; gap: 4px; height: 60px; }
.lane span { width: 31px; }
.with-ball { --shirt: var(--gold); --letter: var(--ink); }
