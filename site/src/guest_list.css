ul {
  display: grid;
  gap: 0.75rem;
  margin: 0;
  padding: 1rem 0 0;
  border-top: 1px solid var(--hairline);
  outline: none;
}

form, li {
  display: grid;
  grid-template-columns: minmax(0, 1fr) auto;
  gap: 0.2rem 0.5rem;
  margin: 0;

  p { grid-column: 1 / -1 }
}
