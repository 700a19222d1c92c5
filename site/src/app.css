main {
  display: grid;
  grid-template-columns: minmax(0, 1fr) 25rem;
  align-items: start;
  gap: 1rem;
  max-width: var(--page-width);
  margin: 0 auto;
  padding: 1rem;
}

.week {
  display: grid;
  grid-template-columns: repeat(auto-fill, minmax(22rem, 1fr));
  gap: 1rem;
}

aside { display: grid; gap: 0.6rem; position: sticky; top: 1rem; max-height: calc(100dvh - 2rem); overflow-y: auto; border-radius: 0.75rem; }
