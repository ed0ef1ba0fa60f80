.fixtures { width: min(58rem, 100vw - 16px); max-width: none; background: var(--paper); }
header { display: flex; align-items: center; justify-content: space-between; }
h2, h3, strong { font-family: var(--font-heading); }
h2, p { margin: 0; }
h3 { display: flex; flex-wrap: wrap; align-items: baseline; gap: 0 10px; margin: 20px 0 0; }
small { font: .85rem var(--font-sans); color: #574c47; }
.lifted { display: flex; align-items: center; gap: 5px; margin-left: auto; color: #8a5a00; }

.ties {
  display: grid;
  grid-template-columns: repeat(auto-fit, minmax(8rem, 1fr));
  gap: 8px;
  margin-top: 8px;
}

.days .tie:first-child { grid-column: 1 / -1; }
.date { font-size: .72rem; }
.friendlies { grid-template-columns: repeat(auto-fill, minmax(8rem, 1fr)); }

.tie {
  display: grid;
  justify-content: center;
  gap: 2px;
  padding: 12px 4px;
  border-radius: 6px;
  background: #eadfc2;
  font-size: .8rem;
  text-align: center;
  cursor: pointer;
}

.tie:hover { filter: brightness(1.06); }
.tie[aria-current=true] { box-shadow: 0 0 0 3px var(--kit); }
strong { font-size: 1.15rem; letter-spacing: .05em; }

.won { background: #1f4d3a; color: var(--paper); }
.won strong { color: var(--gold); text-shadow: -1px 1px #8a2c14, -2px 2px #0c0810; }

form { display: grid; gap: 8px; max-width: 28rem; margin-top: 8px; scroll-margin: 12px; }
.entry, .offers { display: flex; align-items: center; gap: 6px; }
.entry input { flex: 1; width: 0; }
.offers { flex-wrap: wrap; }
.offers button { padding-inline: 8px; background: #eadfc2; font-weight: 600; }
[role=alert] { align-self: center; color: #8f2727; font-size: .9rem; overflow-wrap: anywhere; }
