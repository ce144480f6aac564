.pair, .verdict { display: grid; gap: 0.45rem; }
h3 { margin: 0; font-size: 0.9rem; }
.segmented { display: flex; width: 100%; }
.segmented button { flex: 1 1 auto; }
p { font-size: 0.875rem; overflow-wrap: anywhere; }
.success { display: flex; align-items: center; gap: 0.35rem; }

.stray {
  display: grid;
  justify-items: start;
  gap: 0.35rem;
  padding: 0.2rem 0.75rem;
  border-inline-start: 3px solid #d98a1f;
}
