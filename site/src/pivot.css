.pivot { cursor: grab; outline: none; fill: none; stroke: var(--black) }

.track, .stop { stroke: var(--faded); stroke-width: 1.5; pointer-events: none }
.track { stroke-dasharray: 1.5 3.5 }
.gaze { stroke-width: 1.5 }
.shaft { stroke-width: 3 }
.tip { fill: var(--black); stroke: none }
.knob { fill: var(--paper-light); stroke-width: 3 }

.reach { fill: transparent; stroke: none }
.reach:hover { fill: #2b21181a }
.pivot:focus-visible > .reach { stroke: var(--black); stroke-width: 2 }

.try-turn { justify-self: center }

@media (width < 34rem) {
  .try-turn { min-height: 2.75rem }
  .pivot > .reach { scale: 1.65 }
  .arrow > .reach { scale: 1.33; transform-box: fill-box; transform-origin: center }
}
