.room {
  display: grid;
  grid-template-columns: minmax(0, 1fr);
  align-content: start;
  gap: 0.25rem;
}

.plan { width: 100%; overflow: visible; user-select: none; touch-action: pan-x pan-y }
.stance { font-weight: 600; text-align: center }
.tools { --gap: 0.5rem; align-items: start; padding-inline: 2% }
.caption { text-align: center; text-wrap: balance }

.sightline { stroke: var(--red); stroke-width: 2; stroke-dasharray: 0.1 5; stroke-linecap: round }

.guest, .raised {
  cursor: grab;
  outline: none;
  stroke: var(--black);
  stroke-width: 1.2;
  stroke-linejoin: round;

  text {
    fill: var(--black);
    stroke: var(--paper-light);
    stroke-width: 4;
    paint-order: stroke;
    font-size: 14px;
    font-weight: 600;
    text-anchor: middle;

    /* It slides in from a side wall as far as it must. Here 50% is half of its own width. */
    transform-box: fill-box;
    transform: translateX(
      clamp(50% - var(--room-left) / var(--enlarged), 0px, var(--room-right) / var(--enlarged) - 50%)
    );
  }
}

/* Its wider halo blots out any name beneath it. */
.raised {
  pointer-events: none;

  text { stroke-width: 9 }
}

.body { --enlarged: 1; scale: var(--enlarged) }

.reach { fill: transparent; stroke: none }
:hover > .body > .reach { fill: #2b21181a }
:focus-visible > .body > .reach { stroke: var(--black); stroke-width: 2 }

.shoulders { fill: var(--hairline) }
.head { fill: var(--paper-light) }
.hair { fill: var(--black) }

.witness {
  .shoulders, text { fill: var(--red) }
}

@media (width < 34rem) {
  .body { --enlarged: 1.45 }
}
