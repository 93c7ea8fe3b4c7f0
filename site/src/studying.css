.chooser {
  display: flex;
  flex: 1;
  align-items: center;
  gap: 0.25rem;
  min-width: 0;
}

button {
  flex: none;
  width: 2rem;
  height: 2rem;
  min-height: 0;
  border: 1px solid var(--ink);
  border-radius: 50%;
  color: var(--ink);
  font-size: 0.8rem;
  font-weight: 700;
  text-align: center;

  &:hover { background: var(--paper-dark) }
  &[aria-pressed="true"] { background: var(--ink); color: var(--paper-light) }
}

.studied-name {
  padding-inline: 0.25rem;
  overflow: hidden;
  text-overflow: ellipsis;
  white-space: nowrap;
}

.handle {
  cursor: grab;
  outline: none;

  circle { fill: transparent }
  path { fill: var(--ink); stroke: var(--paper-light); stroke-width: 2 }
  &:hover circle { fill: #2b21181a }
  &:focus-visible circle { stroke: var(--black); stroke-width: 2 }
}

@media (width < 34rem) {
  .handle > * { scale: 1.5 }
  .chooser { flex-wrap: wrap }
  .studied-name { flex-basis: 100% }
}
