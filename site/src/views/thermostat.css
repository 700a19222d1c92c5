.thermostat {
  display: block;
  flex: none;
  width: var(--thermostat-size, 6rem);
  height: auto;
  filter: drop-shadow(0 3px 4px #0005);
}

.rim { fill: var(--brass); stroke: #a87c25; stroke-width: 1.5; }
.plate { fill: #fffcf5; stroke: #a87c25; }
.notch { stroke: var(--tint); stroke-width: 2.5; stroke-linecap: round; }
.knob { fill: var(--tint); }
.grip { fill: none; stroke: #a87c25; stroke-width: 4; stroke-dasharray: 0.8 3.2; }

text {
  fill: white;
  font-size: 18px;
  font-weight: 700;
  text-anchor: middle;
  dominant-baseline: central;
}

@media (prefers-reduced-motion: no-preference) {
  .knob { transition: rotate 600ms cubic-bezier(0.3, 1.4, 0.5, 1), fill 600ms; }
}
