.drawing {
  flex: none;
  width: var(--drawing-size, 2.5rem);
  height: var(--drawing-size, 2.5rem);
  fill: none;
  stroke: currentColor;
  stroke-width: 1.5;
  stroke-linecap: round;
  stroke-linejoin: round;
}
