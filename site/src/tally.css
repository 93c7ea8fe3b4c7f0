.tally {
  display: flex;
  grid-column: 1 / -1;
  justify-content: center;
  line-height: 1.2;
  text-align: center;

  div { display: grid; flex: 1; max-width: 5rem; color: var(--ink) }
}

.score { color: var(--black); font-size: 0.9rem }
b { font-size: 0.75rem }

.well {
  display: flex;
  align-items: end;
  justify-content: center;
  height: 2.2rem;
  border-bottom: 1px solid var(--black);
}

i { width: 45%; background: currentColor; print-color-adjust: exact }

.out {
  .score { color: var(--red); text-decoration: line-through }
  i { border: 1px dashed; border-bottom: none; background: none }
}
