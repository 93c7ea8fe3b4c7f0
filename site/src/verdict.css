.verdict {
  --engraving-width: 11rem;

  display: grid;
  grid-template-columns: minmax(0, 1fr);
  align-content: start;
  gap: 0.65rem;
  outline: none;
  overflow-wrap: anywhere;
  text-align: center;
}

.winner {
  margin-block: 0.3rem;
  font-size: 1.75rem;
  font-weight: 600;
  line-height: 1.1;
}

.close-call { margin-top: 0.5rem }

.advice, .rescue {
  padding-top: 0.65rem;
  border-top: 1px solid var(--hairline);
  font-size: 1.08rem;
}

.fallen + .rescue { padding-top: 0; border-top: none }

button { justify-self: center }

.fallen {
  padding: 0.5rem 0.6rem;
  border-block: 1px solid var(--red);
  background: #9a24180d;
  color: var(--red);
  font-size: 0.95rem;
  line-height: 1.25;
}

@media (width < 34rem) {
  .choice :global(.engraving) { display: none }
  button { min-height: 2.75rem }
}
