.board {
  --blueprint: #173f70;
  --rule: rgb(255 255 255 / 0.055);
  display: grid;
  grid-template-columns: repeat(4, minmax(0, 1fr));
  gap: 0.75rem;
  padding: 1rem;
  border-radius: 10px;
  color: #fff;
  background:
    linear-gradient(var(--rule) 1px, transparent 1px) 0 0 / 24px 24px,
    linear-gradient(90deg, var(--rule) 1px, transparent 1px) 0 0 / 24px 24px,
    var(--blueprint);
}

/* The tiles fill the cells around this one, in the order of their numbers. */
.middle {
  --paper: #21518b;
  --ink: #fff;
  --marker: #ffc46b;
  --pen: 0.6;
  grid-area: 2 / 2 / span 2 / span 2;
  display: flex;
  flex-direction: column;
  align-items: center;
  justify-content: center;
  text-align: center;
}

.middle h2 { margin: 0; color: inherit; font-size: 1.9rem; line-height: 1.1; }

.tile {
  --paper: #fdfbf5;
  --ink: #1f2328;
  --marker: #b5391b;
  display: grid;
  grid-template: 1fr auto / minmax(0, 1fr);
  align-items: center;
  gap: 0;
  padding: 0.25rem 0.25rem 0.4rem;
  border: 1px solid transparent;
  border-radius: 3px;
  background: var(--paper);
  color: var(--ink);
  box-shadow: 0 2px 6px rgb(0 0 0 / 0.3);
}

.tile:hover, .tile:focus-visible { outline: 2px solid #fff; outline-offset: 2px; }
.tile[aria-pressed="true"] { outline: 3px solid #ffc46b; outline-offset: 2px; }
.tile svg { width: 100%; height: auto; max-height: max(9rem, 16.5vh); }
.legend { font-size: 0.8rem; line-height: 1.25; text-align: center; container-type: inline-size; }
.legend b { margin-inline-end: 0.2rem; font-family: var(--font-heading); font-size: 0.95rem; }

@container (max-width: 13rem) {
  .legend span { display: block; }
}

.tile.left-out {
  --paper: var(--blueprint);
  --ink: #b3c9e6;
  border: 1px dashed #7497c4;
  background: none;
  box-shadow: none;
}

.left-out svg { opacity: 0.6; }

/* If a very long caption needs more room than two rows give it, every row grows alike. */
@media screen and (width > 640px) {
  .board { grid-auto-rows: 1fr; }
}

@media screen and (max-width: 640px) {
  .board { grid-template-columns: repeat(2, minmax(0, 1fr)); gap: 0.5rem; padding: 0.75rem; }
  .middle { grid-area: 1 / 1 / auto / span 2; }
}

@media print {
  .board { padding: 0; background: none; }
  .middle, .tile.left-out { display: none; }
  .board .tile { --paper: #fff; border-color: #bbb; outline: 0; box-shadow: none; break-inside: avoid; }
}
