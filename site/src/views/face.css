.face {
  display: block;
  flex: none;
  width: var(--face-size, 100%);
  height: auto;
  border-radius: 50%;
  background: color-mix(in srgb, var(--person) 32%, white);
}

.shirt { fill: var(--person); }
.eyes, .lines { fill: none; stroke: #231815; stroke-linecap: round; }
.eyes { stroke-width: 2.2; }
