main {
  display: grid;
  grid-template-columns: minmax(0, 1fr) 25rem;
  align-items: start;
  gap: 1rem;
  max-width: var(--page-width);
  margin: 0 auto;
  padding: 1rem;
}

.week {
  display: grid;
  grid-template-columns: repeat(auto-fill, minmax(22rem, 1fr));
  gap: 1rem;
}

aside {
  display: grid;
  gap: 0.6rem;
  position: sticky;
  top: 1rem;
  max-height: calc(100dvh - 2rem);
  overflow-y: auto;
  border-radius: 0.75rem;
}

/* On a narrow screen the days slide sideways, which keeps the suspects close under the chart. */
@media (width < 52rem) {
  main { grid-template-columns: minmax(0, 1fr); gap: 0.6rem; padding: 0.6rem; }

  .week {
    position: relative;
    grid-template-columns: none;
    grid-auto-flow: column;
    grid-auto-columns: min(96%, 26rem);
    gap: 0.5rem;
    margin: 0 -0.6rem;
    padding: 0 0.6rem 0.3rem;
    overflow-x: auto;
    scroll-snap-type: x mandatory;
  }

  .week > :global(*) { scroll-snap-align: center; }
  aside { position: static; max-height: none; }
}
