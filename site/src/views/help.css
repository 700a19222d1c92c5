p, ul { margin: 0.7rem 0; font-size: 0.9rem; }

.example {
  display: grid;
  gap: 0.4rem;
  padding: 0.8rem;
  border-radius: 0.6rem;
  background: var(--wall);
  color: white;
}

.passing {
  --thermostat-size: 5rem;
  --face-size: 3rem;
  display: flex;
  align-items: center;
  justify-content: space-evenly;
}

input {
  --primary: var(--brass);
  --primary-text: var(--brass);
  width: 100%;
  accent-color: var(--brass);
}

output { font-size: 0.85rem; text-align: center; text-wrap: balance; }

/* With large text on a phone, the example shrinks to fit the dialog. */
@media (width < 22rem) {
  .example { container-type: inline-size; }
  .passing { --thermostat-size: 26cqw; --face-size: 17cqw; }
}
