/* Whatever holds a sketch sets --paper, --ink and --marker, and may scale its lines with --pen. */
polyline {
  fill: none;
  stroke: var(--ink);
  stroke-width: calc(var(--weight, 1px) * var(--pen, 1));
  stroke-linecap: round;
  stroke-linejoin: round;
}

polyline.ink-body { --weight: 1.3px; fill: var(--paper); }
polyline.ink-wall { --weight: 1.3px; fill: url(#hatching); }
polyline.ink-leader { --weight: 0.5px; }
polyline.ink-behind { --weight: 0.6px; opacity: 0.25; }
polyline.ink-phantom { stroke: var(--marker); stroke-dasharray: 2.5 2; }
polyline.ink-marking { --weight: 0.8px; stroke: var(--marker); stroke-dasharray: 7 2.5 1 2.5; }
polyline.ink-arrow { fill: var(--marker); stroke: var(--marker); }
polyline.ink-plane { fill: var(--marker); fill-opacity: 0.13; stroke: var(--marker); }
polyline.ink-lit { --weight: 2.2px; fill: var(--ink); fill-opacity: 0.16; }

text {
  fill: var(--ink);
  font: italic calc(10px * var(--pen, 1)) var(--font-heading);
  text-anchor: middle;
  dominant-baseline: central;
  paint-order: stroke;
  stroke: var(--paper);
  stroke-width: calc(3px * var(--pen, 1));
  stroke-linejoin: round;
}

text.ink-marking { fill: var(--marker); font-style: normal; font-weight: 700; }

text.ink-side_name {
  font: 600 4.6px var(--font-sans);
  letter-spacing: 0.12em;
  text-transform: uppercase;
  stroke: none;
  opacity: 0.75;
}

.patterns { position: absolute; width: 0; height: 0; }
.patterns line { stroke: #1f2328; stroke-width: 0.6px; }
