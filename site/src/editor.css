.editor {
  width: min(58rem, 100vw - 1.5rem);
  max-width: none;
  border: 4px double var(--black);
  background: var(--paper);
}

.notices.withheld { display: none }

form {
  display: grid;
  grid-template-columns: repeat(auto-fit, minmax(min(20rem, 100%), 1fr));
  align-items: start;
  gap: 1rem 2rem;
  max-width: none;
}

h2, footer { grid-column: 1 / -1 }
.stack { --gap: 0.7rem }
.ratings { display: grid; gap: 0.5rem }
.remove { margin-right: auto; color: var(--red) }

.figures {
  display: grid;
  grid-template-columns: repeat(6, 1fr);
  gap: 0.2rem;

  button { padding: 0.3rem 0; border: 1px solid transparent }
  button:hover { border-color: var(--hairline) }
  button[aria-pressed="true"] { border-color: var(--black); background: var(--paper-light) }
}
