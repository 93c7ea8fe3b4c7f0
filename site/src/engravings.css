.engraving {
  --tint: color-mix(in srgb, var(--ink, var(--red)) 28%, var(--paper-light));

  display: block;
  width: min(100%, var(--engraving-width, 9.5rem));
  margin-inline: auto;
  fill: none;
  stroke: var(--black);
  stroke-width: 1.3;
  stroke-linejoin: round;
}

.blank { fill: var(--paper-light) }
.tinted { fill: var(--tint) }
.solid { fill: var(--ink, var(--red)); stroke: none }
.fine { stroke-width: 0.7 }
.beads { stroke-width: 4.5; stroke-linecap: round }
.ghost { fill: var(--paper-light); stroke-width: 0.8; stroke-dasharray: 2 2.5 }
.band { stroke-width: 6.5 }
.gleam { stroke: var(--tint); stroke-width: 4; stroke-linecap: round }

/* A wide stroke with very short dashes makes a row of engraved lines. */
.hatched { stroke-width: 6; stroke-dasharray: 0.6 1.7 }
.rays { stroke: var(--ink, var(--red)); stroke-width: 25; stroke-dasharray: 0.4 3.6; opacity: 0.55 }

text { fill: var(--black); stroke: none; font-size: 10px; font-weight: 700 }
