.stretch {
  min-width: 0;
  box-shadow: inset 0 0 0 1.5px var(--paper);
  padding: 0.3rem 0 0.4rem;
  border-radius: 0.5rem;
  transition: background-color 200ms;
}

.fits { background: color-mix(in srgb, var(--right) 11%, transparent); }
.clashes { background: color-mix(in srgb, var(--wrong) 12%, transparent); }
.hinted { box-shadow: inset 0 0 0 3px var(--brass); }

.looking {
  --stripe: color-mix(in srgb, var(--looking) 9%, transparent);
  box-shadow: inset 0 0 0 2px var(--looking);
  background-image: repeating-linear-gradient(135deg, var(--stripe) 0 5px, transparent 5px 10px);
}

.just-looking {
  margin: -0.3rem 0 0.2rem;
  border-radius: 0.5rem 0.5rem 0 0;
  background: var(--looking);
  color: var(--paper);
  font: 700 min(0.75rem, 3.4cqw) / 1rem var(--font-sans);
  text-align: center;
}

h4 {
  display: flex;
  align-items: center;
  justify-content: center;
  margin: 0.2rem 0;
  color: var(--muted-foreground);
  font: min(0.75rem, 3.1cqw) var(--font-sans);
}

.fits h4 { color: var(--right); }

/* As in the chart, each visit has one share of the width, and the readings have half on each side. */
.visits { display: flex; }
.visits::before, .visits::after { content: ""; flex: 0.5; }
.visit { flex: 1; container-type: inline-size; }
.visit, .slot { display: flex; flex-direction: column; align-items: center; gap: 0; }

/* A reading's line runs on between the visits, so that two rows of them still group by stretch. */
.stretch + .stretch .visits { box-shadow: -1px 0 var(--rule); }

/* All that a visit draws is sized to fit in --room, so that it stays clear of its neighbors. */
.visit > * { --room: 100cqw; --face-size: min(2.4rem, 0.88 * var(--room)); }

/* A share this narrow would be hard to press. So every second visit hangs a row lower, which leaves
   each up to two shares. */
@container (width < 1.75rem) {
  .visit > * { --room: min(2.2rem, 180cqw); }

  .visit:nth-child(even)::before, .visit:only-child::after { content: ""; height: 3.2rem; }
  .visit::before { border-left: 1px dashed var(--muted-foreground); }
}

.slot {
  width: var(--face-size);
  min-width: 0;
  max-width: none;
  height: auto;
  padding: 0;
  border: 0;
  background: none;
  box-shadow: none;
  cursor: pointer;
}

.slot:disabled { opacity: 1; cursor: default; }
.slot::after { content: none; }

/* The look shows a select's focus on its border, which a slot doesn't have. */
.slot:focus-visible { outline: 2px solid var(--ring); outline-offset: 2px; }

.name {
  color: var(--person);
  font-size: min(0.72rem, var(--room) / 3);
  font-weight: 700;
  line-height: 1rem;
}

.vacant .name { color: var(--muted-foreground); font-weight: 400; }

.blank {
  display: grid;
  place-items: center;
  width: var(--face-size);
  height: var(--face-size);
  border: 1.5px dashed var(--muted-foreground);
  border-radius: 50%;
  color: var(--muted-foreground);
  font-weight: 700;
}

.slot:hover .blank { background: var(--brass); color: var(--wall); }

.portrait { position: relative; }

.pin {
  position: absolute;
  top: -10%;
  right: -5%;
  display: flex;
  padding: 2px;
  border-radius: 50%;
  background: var(--ink);
  color: var(--paper);
  font-size: min(0.55rem, var(--room) / 4);
}

.choice { --face-size: 1.6rem; display: flex; align-items: center; gap: 0.5rem; }

.sightings {
  display: flex;
  flex-wrap: wrap;
  justify-content: center;
  gap: 3px;
  color: var(--muted-foreground);
}

/* A label that's wider than its stretch gives up its padding. */
.sightings > * {
  display: flex;
  justify-content: center;
  max-width: 100%;
  padding: 0 0.35rem;
  border: 1px solid transparent;
  border-radius: 1rem;
  font-size: 0.72rem;
  line-height: 1.4rem;
  white-space: nowrap;
}

.sightings .unseen { border: 1px dashed; color: var(--ink); cursor: pointer; }

.sightings .seen {
  border-color: var(--person);
  background: var(--person);
  color: var(--paper);
  font-weight: 700;
  cursor: pointer;
}

.sightings [aria-pressed="true"] { background: none; color: var(--person); }
.sightings button:disabled { cursor: default; }

.list-title { margin: 0; padding: 0.3rem 0.5rem; font-weight: 700; }

/* The look shows a menu's focus only by a faint background. */
.stretch :global(.floating-panel button:focus-visible) {
  outline: 2px solid var(--ink);
  outline-offset: -2px;
}

/* The last people left can't be pressed, but fading them would say that they're ruled out. */
.list-title ~ :global(:disabled) { opacity: 1; }

.crossed { text-decoration: line-through 2px; }

.crossed-off {
  margin: 0.2rem 2px 0;
  color: var(--muted-foreground);
  font-size: 0.72rem;
  line-height: 0.9rem;
  text-align: center;
}
