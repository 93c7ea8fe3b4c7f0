main {
  display: grid;
  grid-template-columns: minmax(0, 1fr);
  gap: 1rem;
  background: none;
  max-width: 86rem;
  margin: 0 auto;
  padding: 1rem clamp(0.9rem, 2.5vw, 2.5rem) 3rem;
}

/* Whatever is cut off is below the window, and the browser isn't to scroll after what moves. */
.steady {
  align-content: start;
  height: var(--held-height);
  overflow-y: clip;
  overflow-anchor: none;
}

header {
  display: grid;
  grid-template-columns: 1fr auto 1fr;
  align-items: end;
  padding-bottom: 0.6rem;
  border-bottom: 4px double var(--black);
  text-align: center;
}

hgroup { grid-column: 2 }
.history { --gap: 0.25rem; justify-content: end }

h1 {
  font-size: clamp(1.7rem, 4vw, 2.6rem);
  font-variant: small-caps;
  font-weight: 500;
  letter-spacing: 0.06em;
  line-height: 1.05;
}

hgroup p {
  color: var(--red);
  font-style: italic;
  text-wrap: balance;
}

.desk {
  display: grid;
  grid-template-columns: minmax(0, 1fr) minmax(0, 2.1fr) minmax(0, 1.1fr);
  gap: 1.25rem 2rem;
}

footer {
  display: grid;
  justify-items: center;
  gap: 0.5rem;
  margin-top: 0.5rem;
  padding-top: 1rem;
  border-top: 4px double var(--black);
  text-align: center;

  p { max-width: 42rem }
}

/* The plan comes first on a narrow screen, where a verdict that grew above it would move it mid-drag. */
@media (width < 66rem) {
  header { grid-template-columns: minmax(0, 1fr) }
  hgroup { grid-column: 1 }
  .history { justify-content: center }

  .desk {
    grid-template-columns: repeat(auto-fit, minmax(min(19rem, 100%), 1fr));
    width: min(100%, 48rem);
    margin-inline: auto;
  }

  .desk > :global(.room) { grid-column: 1 / -1; order: -1 }
}
