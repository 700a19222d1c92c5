.toolbar {
  grid-column: 1 / -1;
  display: flex;
  flex-wrap: wrap;
  align-items: center;
  gap: 0.3rem 1rem;
}

.group { display: flex; align-items: center; }
.moves { margin-left: auto; }
.segmented { background: color-mix(in srgb, var(--ink) 8%, transparent); }
h2 { margin: 0; font-size: 1.05rem; white-space: nowrap; }

@media (width < 32rem) {
  .toolbar { column-gap: 0; }
  .segmented { width: 100%; }
  .segmented button { flex: 1; }
}

/* With large text on a phone, the levels give up their padding. */
@media (width < 22rem) {
  .segmented button { flex: auto; padding: 0; }
}
