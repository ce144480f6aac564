/* A finger turns the box sideways, and can still scroll the page past it. */
svg {
  width: 100%;
  height: auto;
  max-height: max(16rem, 32vh);
  overflow: visible;
  cursor: grab;
  touch-action: pan-y;
  user-select: none;
}

/* Between the cards, the box takes the height that they leave it. */
@media (width > 640px) {
  svg { flex: 1 1 0; min-height: 8rem; }
}

svg.held { cursor: grabbing; }

.explanation {
  min-height: 2.6em;
  max-width: 27rem;
  margin: 0;
  font-size: 0.85rem;
  line-height: 1.3;
  opacity: 0.9;
  overflow-wrap: anywhere;
}
