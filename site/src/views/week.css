.week {
  display: grid;
  grid-template-columns: repeat(auto-fill, minmax(22rem, 1fr));
  gap: 1rem;
  margin-bottom: var(--notice-room, 0);
}

.day-buttons { display: none; }

/* On a narrow screen the days slide sideways, which keeps the suspects close under the chart. */
@media (width < 52rem) {
  .week {
    position: relative;
    grid-template-columns: none;
    grid-auto-flow: column;
    grid-auto-columns: min(96%, 26rem);
    gap: 0.5rem;
    margin: 0 -0.6rem;
    padding: 0 0.6rem 0.3rem;
    overflow-x: auto;
    scroll-snap-type: x mandatory;

    /* A day is brought to the middle. From the edge, it could snap back to the one before. */
    scroll-padding-inline: max(0px, 50% - 13.25rem);
  }

  .week > :global(*) { scroll-snap-align: center; }

  /* Every day would be as tall as the key. */
  .key { display: none; }

  .day-buttons {
    display: flex;
    width: 100%;
    background: color-mix(in srgb, var(--ink) 8%, transparent);
  }

  .day-buttons button { flex: 1; padding: 0; }
}
