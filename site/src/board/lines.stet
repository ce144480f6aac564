// Draws a sketch inside an <svg>.
import ../drawing/sketch { Sketch }

pub view Lines(sketch: Sketch) {
  for i, stroke in sketch.strokes key i {
    points = stroke.points.map(point => "{point.x.to_fixed(1)},{point.y.to_fixed(1)}")
    <polyline class="ink-{stroke.ink.name}" points={points.join(" ")}/>
  }
  for i, label in sketch.labels key i {
    <text class="ink-{label.ink.name}" x={label.at.x} y={label.at.y}>{label.text}</text>
  }
}

// The pattern that fills a wall where it's cut. The page needs just one.
pub view Hatching() {
  <svg class="patterns" aria-hidden="true">
    <pattern
      id="hatching"
      width="3"
      height="3"
      patternUnits="userSpaceOnUse"
      patternTransform="rotate(45)"
    >
      <line x1="1" y1="0" x2="1" y2="3"/>
    </pattern>
  </svg>
}
