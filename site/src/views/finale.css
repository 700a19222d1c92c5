.finale {
  grid-column: 1 / -1;
  display: grid;
  grid-template-columns: repeat(auto-fit, minmax(min(19rem, 100%), 1fr));
  align-items: center;
  gap: 1.2rem 2rem;
  padding: 1.2rem;
  outline: none;

  /* The ending is scrolled to when it takes the focus, and this shows what's above it too. */
  scroll-margin: 12rem 0 0;
}

h2 { margin: 0.9rem 0; font-size: 1.4rem; }
p { margin: 0; }

.stamp {
  width: fit-content;
  padding: 0.1rem 0.8rem;
  border: 4px double;
  border-radius: 0.4rem;
  color: var(--wrong);
  font-size: 1.3rem;
  font-weight: 800;
  letter-spacing: 0.1em;
  text-transform: uppercase;
  rotate: -4deg;
}

.charges {
  --face-size: 1.9rem;
  display: grid;
  gap: 0.3rem;
  margin: 0;
  padding: 0;
  font-size: 0.85rem;
}

.charges li {
  display: grid;
  grid-template-columns: auto 1fr;
  align-items: center;
  gap: 0.6rem;
  margin: 0;
}

.charges strong { color: var(--person); }
.bar { height: 0.35rem; border-radius: 1rem; background: var(--person); }

.replay {
  --thermostat-size: min(7rem, 22vw);
  display: flex;
  align-items: center;
  gap: 1rem;
  padding: 1rem;
  border-radius: 0.6rem;
  background: var(--wall);
  color: white;
  overflow: hidden;
}

.scene {
  flex: 1;
  display: grid;
  grid-template-rows: minmax(5.5rem, auto) auto;
  align-items: center;
  font-size: 0.9rem;
}

.passer { --face-size: 3rem; display: flex; align-items: center; gap: 0.6rem; }
.passer small { display: block; color: var(--brass); }

/* With large text on a phone, the replay's dial goes above its words. */
@media (width < 22rem) {
  .replay { flex-direction: column; gap: 0.5rem; padding: 0.6rem; }
  .scene { width: 100%; }
  .scene button { white-space: normal; }
}

@media (prefers-reduced-motion: no-preference) {
  .stamp { animation: stamp 350ms ease-in; }
  .passer { animation: walk-in 300ms ease-out; }
}

@keyframes stamp { from { scale: 3; opacity: 0; } }
@keyframes walk-in { from { translate: 4rem 0; opacity: 0; } }
