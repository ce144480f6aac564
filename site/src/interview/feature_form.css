form {
  display: flex;
  flex-flow: row wrap;
  gap: 0.75rem 1.25rem;
  width: 100%;
  max-width: none;
  padding: 0.9rem;
  border: 1px solid var(--border);
  border-radius: 8px;
  background: var(--card);
}

.name, .finish, p { width: 100%; margin: 0; }
.where { display: flex; flex-flow: row wrap; gap: 0.9rem; margin: 0; padding: 0; border: 0; }
.heading { display: block; margin-bottom: 0.35rem; font-size: 0.875rem; font-weight: 500; }
.looks { display: flex; flex: 1 1 10rem; flex-wrap: wrap; align-content: start; gap: 0.75rem; }
.looks label { flex: 1 1 9rem; align-self: last baseline; }
.finish { display: flex; align-items: center; gap: 0.5rem; }
.finish small { flex: 1; color: var(--muted-foreground); }
.grid { display: grid; grid-template-columns: repeat(3, 1.85rem); gap: 2px; }

.grid input {
  --dot: var(--muted-foreground);
  appearance: none;
  width: 100%;
  height: 1.85rem;
  margin: 0;
  border: 1px solid var(--input);
  border-radius: 3px;
  background: var(--background);
  box-shadow: none;
  cursor: pointer;
}

.grid input::before, .grid input::after { content: none; }
.grid input:checked { --dot: var(--primary-foreground); background-color: var(--primary); }
.grid input.occupied { background-image: radial-gradient(var(--dot) 3.5px, transparent 4.5px); }

/* Forced colors would take these backgrounds away, so the spots use the theme's colors themselves. */
@media (forced-colors: active) {
  .grid input {
    --dot: CanvasText;
    forced-color-adjust: none;
    border-color: CanvasText;
    outline-color: CanvasText;
    background-color: Canvas;
  }

  .grid input:checked { --dot: HighlightText; background-color: Highlight; }
}
