section { break-inside: avoid; }
.total { font: 700 1.5rem var(--font-heading); }

.kinds {
  display: grid;
  grid-template-columns: repeat(auto-fit, minmax(9.5rem, 1fr));
  gap: 1.25rem;
  margin-block: 1rem;
}

.kind { display: grid; gap: 0.4rem; }
.subtotal { font: 1.15rem var(--font-heading); }
input { display: inline-block; width: 5.5rem; text-align: end; }
p { font-size: 0.85rem; }
