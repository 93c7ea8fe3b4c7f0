.wash {
  fill: var(--ink);
  fill-opacity: 0.1;
  stroke: var(--ink);
  stroke-width: 0.8;
  stroke-dasharray: 4 3;
  transition: fill-opacity 0.2s;
}

.studied .wash { fill-opacity: 0.2; stroke-width: 1.8; stroke-dasharray: none }
.whole .wash { stroke: none }
.ripple { fill: none; stroke: var(--ink); stroke-width: 0.6; opacity: 0.55 }

.ring {
  fill: var(--ink);

  text {
    fill: var(--paper-light);
    stroke: var(--ink);
    stroke-width: 3;
    stroke-linejoin: round;
    paint-order: stroke;
    font-size: 9.5px;
    font-weight: 700;
    text-anchor: middle;
    dominant-baseline: central;
  }
}
