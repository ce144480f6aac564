select { flex: none; width: 9rem; }
select.moving { border-color: var(--primary); color: var(--primary-text); font-weight: 600; }

/* The tick has a line of its own, below the motion. */
.features li { flex-wrap: wrap; }
label { flex: 1 0 100%; margin: 0; padding-inline-start: calc(100% - 9rem); font-size: 0.85rem; }
