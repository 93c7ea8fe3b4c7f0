.book {
  display: grid;
  gap: 0.75rem;
}

h2 { flex: 1 }
.controls { --gap: 1rem }
.blank-page { padding: 3rem 0; text-align: center }
.put-away { overflow-wrap: anywhere; text-align: center }

.entries {
  display: grid;
  grid-auto-columns: minmax(12rem, 20rem);
  grid-auto-flow: column;
  justify-content: safe center;
  row-gap: 1.5rem;
  overflow-x: auto;
  outline: none;
}

/* The columns share their rows, so that the sums line up however long a name or a reason is. */
.entry {
  display: grid;
  grid-row: span 8;
  grid-template: subgrid / minmax(0, 1fr);
  row-gap: 0.5rem;
  padding: 0.9rem;
  overflow-wrap: anywhere;
  text-align: center;
  transition: background-color 0.25s;

  /* A rule lies just outside its column, so .entries cuts off one that would start a row. The
     winner has its frame instead. */
  & + &:not(.is-winner) { margin-left: -1px; border-left: 1px solid var(--hairline) }
}

.numeral { color: var(--ink) }

h3 {
  font-size: 1.2rem;
  font-weight: 600;
  line-height: 1.15;
}

.standing {
  display: inline-block;
  padding: 0.15rem 0.6rem;
  border: 3px double transparent;
  color: var(--faded);
  letter-spacing: 0.08em;
  white-space: nowrap;
}

.is-winner {
  background: var(--paper-light);
  outline: 3px double var(--black);
  outline-offset: -3px;

  .standing {
    padding-inline: 0.9rem;
    background: var(--black);
    color: var(--paper-light);
    clip-path: polygon(0 0, 100% 0, 95% 50%, 100% 100%, 0 100%, 5% 50%);
  }
}

.is-runner_up .standing {
  border-block-color: var(--black);
  color: var(--black);
}

.is-ruled_out {
  background: #9a24180d;

  h3 { text-decoration: line-through 1.5px var(--red) }
  :global(.engraving) { --ink: var(--faded); opacity: 0.55 }
  .sum { --ink: var(--faded); color: var(--faded) }

  .standing {
    border-color: var(--red);
    color: var(--red);
    rotate: -4deg;
  }
}

.reason { color: var(--red) }

.reason, .gap {
  min-height: 2lh;
  margin-top: 0.4rem;
  font-size: 0.95rem;
  line-height: 1.2;
}

.leeway {
  display: grid;
  align-content: start;
  gap: 0.4rem;
  font-size: 0.95rem;
  line-height: 1.2;

  p { text-wrap: balance }
}

.total {
  font-size: 2.4rem;
  font-weight: 500;
  line-height: 1;
}

.bar {
  display: flex;
  height: 0.8rem;
  margin: 0.3rem 0 0.4rem;
  border: 1px solid;
  color: var(--ink);
  print-color-adjust: exact;

  i { border-right: 1px solid }
}

ul {
  margin: 0;
  padding: 0;
}

li {
  display: grid;
  grid-template-columns: 1fr auto;
  margin: 0;
  padding: 0.25rem 0;
  border-bottom: 1px dotted var(--hairline);
  font-size: 0.92rem;
  line-height: 1.25;
  text-align: left;
}

.working { font-variant-numeric: lining-nums tabular-nums }

.points {
  display: inline-block;
  min-width: 2ch;
  text-align: right;
}

.rating { grid-column: 1 / -1 }

.stars {
  color: var(--ink);
  font-size: 0.75rem;
}

.effect {
  font-size: 0.95rem;
  text-align: left;

  /* A raised capital keeps its word's baseline and spacing, where a dropped one would split it. */
  &::first-letter {
    color: var(--ink);
    font-size: 1.7em;
    line-height: 1;
  }
}

.exposure { text-align: left }
.revise { justify-self: center }

@media (prefers-reduced-motion: no-preference) {
  .bar i { transition: width 0.2s }
  .is-ruled_out .standing { animation: stamp 0.2s ease-in }
}

@keyframes stamp {
  from { scale: 1.8; opacity: 0 }
}

/* Too many for one row are split evenly, so that no column is left by itself. */
@media (width >= 66rem) {
  .entries:has(> :nth-child(7)) { grid-auto-flow: row; grid-template-columns: repeat(4, 1fr) }
}

@media (66rem <= width < 79rem) {
  .entries:has(> :nth-child(6):last-child) { grid-auto-flow: row; grid-template-columns: repeat(3, 1fr) }
}

/* On a narrow screen they're leafed through, with the next one's edge showing. */
@media screen and (width < 66rem) {
  .entries { grid-auto-columns: max(14rem, 29%); scroll-snap-type: x proximity }
  .entry { scroll-snap-align: start }
}

@media (width < 34rem) {
  .controls { width: 100%; justify-content: space-between }
  .controls > * { align-content: center; min-height: 2.75rem }
}

@media print {
  .entries { grid-auto-flow: row; grid-template-columns: repeat(3, 1fr) }
}
