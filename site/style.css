@import "stet/look";

@palette { color: #17605c; gray: warm }

/* Several sheets change below a width of 22rem. That's 352 pixels with the usual font, so what
   brings it on is large text on a phone. */

:root {
  --font-heading: "Iowan Old Style", "Palatino Linotype", Georgia, "DejaVu Serif", serif;
  --page-width: 84rem;

  --desk: light-dark(#efe6d4, #181a1a);
  --paper: light-dark(#fffcf5, #242727);
  --rule: light-dark(#e6dcc8, #3b3f3e);
  --ink: light-dark(#2b2622, #f1ebdf);
  --wall: #153f3f;
  --brass: #e5b95c;
  --looking: light-dark(#4a45a8, #b3b0ff);
  --right: light-dark(#1d7440, #72d398);
  --wrong: light-dark(#c2271d, #ff8d82);
}

/* A scroll bar that came or went with an objection would move the degrees sideways. The layer lets
   the look stop the scrolling behind a dialog. */
@layer base { html { overflow-y: scroll; } }

body { background: var(--desk); color: var(--ink); }

/* The look leaves room under the page for its notice of a failed save. Down there, the suspects'
   panel would rise and fall with the week's last line, so the week has that room instead. */
@media (width >= 52rem) {
  body:has(> #notices > p) { padding-bottom: 0; --notice-room: 6rem; }
}

h2, h3 { font-family: var(--font-heading); }

.sheet {
  padding: 0.8rem 0.9rem;
  border-radius: 0.75rem;
  background: var(--paper);
  box-shadow: 0 1px 2px #3a2a1022, 0 4px 14px #3a2a1010;
}

/* The usual focus ring is too close to the wall's own color. */
.on-wall { --ring: var(--brass); }

.person-0 { --person: light-dark(#c9510c, #f58b4c); }
.person-1 { --person: light-dark(#0b7f78, #3cc4b9); }
.person-2 { --person: light-dark(#7c4bc4, #b493f0); }
.person-3 { --person: light-dark(#5f7d12, #a6c94a); }
.person-4 { --person: light-dark(#c9327f, #f57fb9); }
.person-5 { --person: light-dark(#2266cf, #74a9f7); }

/* Given --degrees, this works out --tint, which runs from blue at 16° to red at 28°. */
.tinted { --tint: color-mix(in oklab, #1465b8, #d3361a calc((var(--degrees) - 16) / 12 * 100%)); }
