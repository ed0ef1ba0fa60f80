.nan {
  position: absolute;
  z-index: 8;
  inset: auto 8px calc(var(--shop) * .73);
  display: flex;
  align-items: end;
  justify-content: center;
  gap: 6px;
  animation: lean-out .25s ease-out;
}

svg { flex: none; width: 58px; }

.speech {
  display: flex;
  align-items: center;
  gap: 10px;
  padding: 8px 8px 8px 14px;
  border-radius: 14px 14px 14px 2px;
  background: var(--chalk);
  box-shadow: 0 3px 0 #0004;
}

p { margin: 0; font: clamp(.8rem, 2.4vw, 1rem) / 1.3 var(--font-heading); }
button { flex: none; }

@keyframes lean-out { from { opacity: 0; translate: 0 10px; } }
