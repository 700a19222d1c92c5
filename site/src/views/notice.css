.notice {
  grid-column: 1 / -1;
  display: flex;
  align-items: center;
  gap: 0.5rem;
  padding: 0.3rem 0.3rem 0.3rem 0.9rem;
  box-shadow: inset 0 0 0 2px var(--brass);
}

p { flex: 1; margin: 0.3rem 0; }
