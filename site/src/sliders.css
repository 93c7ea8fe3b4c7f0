.weights {
  display: grid;
  align-content: start;
  gap: 1rem;
}

label {
  display: grid;
  grid-template-columns: 1fr auto;
  gap: 0.1rem;
  font-weight: 400;
}

input, .aside { grid-column: 1 / -1 }
.name, .weight { grid-column: auto; font-size: 1.1rem }
