section { break-inside: avoid; }
.total { font: 700 1.5rem var(--font-heading); }

.kinds {
  display: grid;
  grid-template-columns: repeat(auto-fit, minmax(11.5rem, 1fr));
  gap: 1.25rem;
  margin-block: 1rem;
}

.kind { display: grid; gap: 0.4rem; }
.subtotal { font: 1.15rem var(--font-heading); }
p { font-size: 0.85rem; }

@media screen {
  /* This is wide enough for the highest rate. */
  input { display: inline-block; width: 8rem; text-align: end; }
}

@media print {
  .kinds { grid-template-columns: repeat(4, minmax(0, 1fr)); }
}
