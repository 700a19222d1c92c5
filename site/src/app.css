/* scrolling.stet sets how far the page has to be able to scroll. */
.page { min-height: calc(100dvh + var(--least-scroll)); }

main {
  display: grid;
  grid-template-columns: minmax(0, 1fr) 25rem;
  align-items: start;
  gap: 1rem;
  max-width: var(--page-width);
  margin: 0 auto;
  padding: 1rem;
}

aside {
  display: grid;
  gap: 0.6rem;
  position: sticky;
  top: 1rem;
  max-height: calc(100dvh - 2rem);
  overflow-y: auto;
  border-radius: 0.75rem;

  /* A scroll bar that came or went with a hint would move the degrees sideways. */
  scrollbar-gutter: stable;
  scrollbar-width: thin;
}

.last-key { display: none; }

/* At the same width, week.css makes the days slide sideways, and hides the key that follows them. */
@media (width < 52rem) {
  main { grid-template-columns: minmax(0, 1fr); gap: 0.6rem; padding: 0.6rem; }
  aside { position: static; max-height: none; scrollbar-gutter: auto; }
  .last-key { display: block; }
}
