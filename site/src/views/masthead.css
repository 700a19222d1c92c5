.masthead {
  --thermostat-size: 4.8rem;
  border-bottom: 4px solid var(--brass);
  background: repeating-linear-gradient(90deg, #fff0 0 46px, #ffffff0c 46px 48px), var(--wall);
  color: #fffcf5;
}

div {
  display: flex;
  align-items: center;
  gap: 0.5rem 1rem;
  max-width: var(--page-width);
  margin: 0 auto;
  padding: 0.8rem 1rem;
}

hgroup { flex: 1; }
h1 { margin: 0; font-size: clamp(1.1rem, 3.4vw, 2rem); line-height: 1.15; }
p { margin: 0.2rem 0 0; color: #cfe0da; font-size: 0.92rem; }
button { border: 0; background: var(--brass); color: var(--wall); font-weight: 700; }

@media (width < 40rem) {
  .masthead { --thermostat-size: 2.8rem; }
  div { display: grid; grid-template-columns: auto 1fr auto; column-gap: 0.6rem; }
  hgroup { display: contents; }
  p { grid-area: 2 / 1 / 3 / -1; font-size: 0.8rem; }
}

/* With large text on a phone, the button gets a row of its own. */
@media (width < 22rem) {
  div { grid-template-columns: auto 1fr; }
  button { grid-column: 1 / -1; }
}
