.proportions { display: grid; gap: 0.4rem; }
.proportions label { display: grid; grid-template-columns: 4rem 1fr; align-items: center; }

.examples {
  display: grid;
  gap: 0.6rem;
  padding: 0.9rem;
  border: 1px solid var(--border);
  border-radius: 8px;
  background: var(--card);
}

.row { --gap: 0.35rem; }
