.why {
  grid-column: 1 / -1;
  display: grid;
  grid-template-columns: auto 1fr;
  align-items: center;
  gap: 0.4rem 0.7rem;
  margin-top: 0.5rem;
}

h3 { margin: 0; font: 700 0.85rem var(--font-sans); }

ul {
  grid-column: 1 / -1;
  max-height: 13.5rem;
  margin: 0;
  padding: 0;
  overflow-y: auto;
  border-radius: 0.5rem;
  background: var(--paper);
  font-size: 0.85rem;
  line-height: 1.15rem;
  list-style: none;
}

li { margin: 0; }
li + li { border-top: 1px solid var(--rule); }
.fit { color: var(--right); font-weight: 600; }
.dead-end { color: var(--muted-foreground); }
.dead-end, li button { padding: 0.35rem 0.6rem; }

li button { display: block; width: 100%; border-radius: 0.5rem; text-align: start; cursor: pointer; }
li button:hover { background: color-mix(in srgb, var(--looking) 10%, transparent); }
li button[aria-pressed="true"] { background: var(--looking); color: var(--paper); }

/* The box would cut off a ring that stood outside its line. */
li button:focus-visible { outline: 2px solid currentColor; outline-offset: -4px; }

/* Where the week is above the working, this leaves room for the tallest day and the longest hint. */
@media (width < 52rem) {
  ul { max-height: clamp(8rem, 100dvh - 42.75rem, 13.5rem); }
}
