.proportions { display: grid; grid-template-columns: repeat(3, minmax(0, 1fr)); gap: 1rem; }

.examples {
  display: grid;
  gap: 0.6rem;
  padding: 0.9rem;
  border: 1px solid var(--border);
  border-radius: 8px;
  background: var(--card);
}

.row { --gap: 0.35rem; }
