button { gap: 0 0.5rem; }
small { color: inherit; font: inherit; font-weight: 400; }
[aria-pressed="true"] { background: var(--primary); color: var(--primary-foreground); }

@media (max-width: 640px) {
  .screen-only { order: 1; width: 100%; }
  .segmented { display: flex; width: 100%; }
  button { flex: 1; flex-direction: column; height: auto; padding-block: 0.3rem; white-space: normal; }
}
