.crowd {
  --seat-width: min(100vw / 26.6, var(--child) * .5);
  --row: calc(var(--seat-width) * 1.36);
  --wall: 10px;
  display: flex;
  flex-wrap: wrap;
  justify-content: center;
  background: linear-gradient(#6f9459, #94b56f var(--row), #e2d9c6 0 calc(var(--row) + 4px), #a5543f 0) 0 0 / 100% calc(var(--row) + var(--wall));
  box-shadow: inset 0 0 0 100vmax rgb(36 24 80 / var(--gloom));
  transition: box-shadow 3s;
  user-select: none;
}

button {
  position: relative;
  width: var(--seat-width);
  height: var(--row);
  min-width: 0;
  min-height: 0;
  margin-bottom: var(--wall);
  padding: 0;
  border-radius: 0;
  background: none;
  opacity: 1;
  clip-path: inset(-50% -50% 0);
}

span {
  position: absolute;
  inset: 14% 2% auto;
  pointer-events: none;
  transition: translate .25s, filter .4s;
}

button:disabled span { filter: saturate(.55); }
button:enabled { cursor: pointer; touch-action: none; }
button:enabled span { translate: 0 -5%; }

.cheering button span {
  --arms: 150deg;
  filter: none;
  animation: mexican-wave .5s calc(var(--seat) * -.09s) infinite alternate;
}

@media (hover: hover) {
  button:enabled:hover { --arms: 150deg; }
}

/* On a phone, the crowd is one thin row until it's wanted, and then it's big enough to tap. */
@media (max-width: 760px) {
  .wanted { --seat-width: calc(100vw / 13.6); }
}

@keyframes mexican-wave { to { translate: 0 -16%; } }
