.hint-box { display: grid; grid-template-columns: 1fr auto; align-items: center; column-gap: 1rem; }
.open { background: color-mix(in srgb, var(--brass) 25%, var(--paper)); }

/* In the dark, the usual focus ring is too close to that background. */
.open :global(button) { --ring: var(--ink); }

label { gap: 0.25rem; font-size: 0.85rem; }
progress { width: 100%; }
.words { grid-column: 1 / -1; }
p { margin: 0.6rem 0 0; }

/* A scroll is by whole pixels, which could leave an edge just out of view. */
p, button { scroll-margin: 2px; }

/* With large text on a phone, the button goes under the count. */
@media (width < 22rem) {
  .hint-box { grid-template-columns: minmax(0, 1fr); }
  button { margin-top: 0.5rem; }
}
