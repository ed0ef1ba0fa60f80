.road {
  position: relative;
  height: calc(var(--child) * 2.8);
  user-select: none;
  background:
    linear-gradient(
      #00000030, transparent 3% 13%,
      #e2d9c6 13% 14.5%, #8d8579 14.5% 16.5%, #44444f 16.5%, #5b5b67 20%, #666570 75%,
      #e2d9c6 75% 78%, transparent 78%
    ),
    repeating-linear-gradient(100deg, #c4b9a3 0 68px, #a99e8a 69px 70px, #c4b9a3 71px);
}
