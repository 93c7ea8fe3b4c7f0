.stack { --gap: 0.6rem }
.preview { width: 100% }

circle {
  fill: var(--hairline);
  stroke: var(--black);
  stroke-width: 2;

  &.seen { fill: var(--red) }
}

/* It keeps its height, so that the sliders below don't move while they're being dragged. */
figcaption {
  height: 2lh;
  margin: 0;
  overflow: auto;
  text-align: center;

  &.seen { color: var(--red) }
}
