.suspects { container-type: inline-size; }

header {
  display: flex;
  flex-wrap: wrap;
  align-items: center;
  justify-content: space-between;
  gap: 0.5rem;
}

h2 { margin: 0; font-size: 1.15rem; }
p { margin: 0.6rem 0 0; font-size: 0.8rem; }

.suspect { display: grid; gap: 2px; margin-top: 0.55rem; }

.who { --face-size: 2rem; display: flex; align-items: center; gap: 0.5rem; }
.who h3 { margin: 0; font-size: 1rem; color: var(--person); }
.who .muted { font-size: 0.78rem; white-space: nowrap; }

/* Two lines are no taller than the portrait, so a mark never moves the scales under a finger. */
.range {
  margin-left: auto;
  font-size: 0.85rem;
  font-weight: 600;
  font-variant-numeric: tabular-nums;
  line-height: 1rem;
  text-align: right;
}

.range span { display: inline-block; }

.scale {
  display: grid;
  grid-template-columns: 2.7rem repeat(13, minmax(0, 1fr));
  align-items: center;
  gap: 1px;
}

.scale span { font-size: 0.7rem; }

.scale button {
  height: 1.5rem;
  min-height: 0;
  padding: 0;
  border-radius: 0.25rem;
  background: color-mix(in srgb, var(--ink) 8%, transparent);
  font-size: 0.75rem;
  text-align: center;
  cursor: pointer;
  transition: background-color 120ms, color 120ms;
}

.scale .ruled-out { background: none; color: color-mix(in srgb, var(--ink) 38%, transparent); }
.scale .surely { background: color-mix(in srgb, var(--person) 20%, transparent); }
.scale .chosen { background: var(--person); color: var(--paper); font-weight: 700; }
.scale button:hover, .scale [aria-pressed="true"] { box-shadow: inset 0 0 0 2px var(--person); }

@media (pointer: coarse) {
  .scale button { height: 2rem; }
}

/* With large text on a phone there's no room for 13 numbers in a line, or for a range by a name. */
@container (width < 18.25rem) {
  .segmented { width: 100%; }
  .segmented button { padding: 0; }

  .who { flex-wrap: wrap; row-gap: 0; }
  .range { width: 100%; margin-bottom: 0.2rem; text-align: left; }

  .scale { grid-template-columns: 2.7rem repeat(7, minmax(0, 1fr)); margin-bottom: 0.3rem; }
  .scale span { grid-row: span 2; }
}
