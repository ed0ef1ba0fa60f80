main {
  display: flex;
  flex-direction: column;
  min-height: 100dvh;
  background: var(--paper);
  color: var(--ink);
  outline: none;
  touch-action: manipulation;
}

.winter { --snow: #f4f8fc; --trodden-snow: #d3dfea; }

.scene, .skyline {
  position: relative;
  display: flex;
  flex: 1;
  flex-direction: column;
  justify-content: space-between;
}

.scene {
  --gloom: calc(var(--evening) * var(--evening) * .45);
  isolation: isolate;
  overflow-x: clip;
}
