text { text-anchor: middle }

.floor { fill: var(--paper-light) }
.board { stroke: var(--paper-dark); stroke-width: 0.7 }
.wall { fill: none; stroke: var(--black); stroke-width: 5 }
.doorway { stroke: var(--paper); stroke-width: 6 }
.window { fill: var(--paper-light); stroke: var(--black) }

.furniture {
  fill: var(--paper);
  stroke: #8d7a5a;

  text { fill: var(--faded); stroke: none; font-size: 13px; font-style: italic }
}

.fringe { fill: none; stroke-width: 6; stroke-dasharray: 0.6 3.4 }
.stitched { stroke-dasharray: 2 3 }
.keys { stroke-width: 12; stroke-dasharray: 0.8 4 }
.swing { fill: none }

.magician {
  fill: var(--black);

  .hat, text { fill: var(--paper-light) }
  text { font-size: 9.5px; font-weight: 700; letter-spacing: 0.08em }
}
