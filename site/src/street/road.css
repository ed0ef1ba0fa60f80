.road {
  position: relative;
  height: calc(var(--child) * 2.8);
  user-select: none;
  background:
    linear-gradient(
      #00000030, transparent 3% 13%,
      #e2d9c6 13% 14.5%, #8d8579 14.5% 16.5%, #44444f 16.5%, #5b5b67 20%, #666570 75%,
      #e2d9c6 75% 78%, transparent 78%
    ),
    repeating-linear-gradient(100deg, #c4b9a3 0 68px, #a99e8a 69px 70px, #c4b9a3 71px);
}

.pitch {
  --width: min(100% - 8px, var(--child) * var(--columns));
  position: absolute;
  inset: 0 calc((100% - var(--width)) / 2);
}

.player {
  position: absolute;
  left: calc((var(--column) + .5) / var(--columns) * 100%);
  top: calc(var(--child) * .45);
  width: calc(var(--child) * .577);
  translate: -50%;
}

.ball { position: absolute; right: -18%; bottom: -3%; width: 46%; }
