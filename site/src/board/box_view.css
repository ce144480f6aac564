/* A finger turns the box sideways, and can still scroll the page past it. */
svg {
  width: 100%;
  height: auto;
  max-height: max(16rem, 32vh);
  overflow: visible;
  cursor: grab;
  touch-action: pan-y;
  user-select: none;
}

svg.held { cursor: grabbing; }

.explanation {
  min-height: 2.6em;
  max-width: 27rem;
  margin: 0;
  font-size: 0.85rem;
  line-height: 1.3;
  opacity: 0.9;
  overflow-wrap: anywhere;
}
