.chart { display: block; width: 100%; height: auto; overflow: visible; }

path { fill: none; }
text { text-anchor: middle; dominant-baseline: central; }

.grid { stroke: var(--rule); stroke-width: 0.7; }
.tick { fill: var(--muted-foreground); font-size: 9.5px; }

.reading-time { stroke: var(--ink); opacity: 0.2; }
.reading rect { fill: var(--tint); stroke: var(--paper); stroke-width: 1.5; }
.reading text { fill: white; font-size: 13px; font-weight: 700; }

.mystery {
  stroke: var(--ink);
  stroke-width: 2;
  stroke-dasharray: 0 6;
  stroke-linecap: round;
  opacity: 0.5;
}

.looking { stroke: var(--looking); stroke-width: 2; stroke-dasharray: 6 4; }
.vacancy { stroke: var(--ink); stroke-dasharray: 3 4; opacity: 0.18; }
.doubt { fill: var(--ink); opacity: 0.08; }
.dial { stroke: var(--ink); stroke-width: 2.5; stroke-linecap: round; }
.miss { stroke: var(--wrong); stroke-width: 3.5; stroke-linejoin: round; }

.maybe, .surely { stroke: var(--person); stroke-width: 18; }
.maybe { opacity: 0.13; }
.surely { opacity: 0.35; }
.cap, .pull { stroke: var(--person); stroke-width: 3; stroke-linecap: round; }
.arrow { fill: var(--person); }
