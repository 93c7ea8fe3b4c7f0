.weights {
  display: grid;
  align-content: start;
  gap: 0.6rem 1.25rem;
}

label {
  display: grid;
  grid-template-columns: 1fr auto;
  align-content: start;
  gap: 0;
  font-weight: 400;
}

.slider, .aside { grid-column: 1 / -1 }
.name, .weight { grid-column: auto; font-size: 1.1rem }

@media (width < 34rem) {
  .weights { grid-template-columns: 1fr 1fr }
  h2 { grid-column: 1 / -1 }
  .name, .weight { font-size: 0.95rem }
  .aside { display: none }
}
