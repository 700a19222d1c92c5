.legend {
  padding: 0.8rem 0.9rem;
  border: 1.5px dashed color-mix(in srgb, var(--ink) 25%, transparent);
  border-radius: 0.75rem;
}

h3 { margin: 0; font-size: 1.15rem; }
p { display: flex; align-items: center; gap: 0.8rem; margin: 0.4rem 0 0; font-size: 0.85rem; }
svg { flex: none; width: 2.5rem; }
text { fill: var(--paper); font-size: 13px; font-weight: 700; text-anchor: middle; }
path { fill: none; stroke-width: 3; stroke-linecap: round; stroke-linejoin: round; }

.reading { fill: #4566a5; }
.reading + text { fill: white; }
.solid { fill: var(--person); }
.unseen { fill: none; stroke: var(--ink); stroke-dasharray: 3 2; }
.unseen + text { fill: var(--ink); font-size: 9px; font-weight: 400; }
.pull { stroke: var(--person); }
.dial { stroke: var(--ink); }
.mystery { stroke: var(--ink); stroke-width: 2; stroke-dasharray: 0 6; opacity: 0.5; }
.doubt { fill: var(--ink); opacity: 0.12; }
.gap { stroke: var(--wrong); }
