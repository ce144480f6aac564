// The see-through box in the middle of the board, with its cuts and its hidden parts.
import ../rules/box { Side }
import ../rules/figures { FigureList, Surface }
import ../rules/job { Job }
import ./glyphs { Glyph }
import ./numerals
import ./scenes
import ./sketch { Label, Sketch }
import ./space { Camera, Panel, Point, size_of }

pub fn model_sketch(job: Job, figures: FigureList, camera: Camera, lit: Surface?) -> Sketch {
  size = size_of(job)
  scene = scenes.perspective(job, camera)
  var sketch = take scene.sketch
  numerals.write_in_usual_places(edit sketch, scene.glyphs)
  for side in Side.all {
    panel = Panel(:side(side), size)
    if camera.sees(side) { name_side(edit sketch, panel) } else { sketch.outline(panel, :behind) }
  }

  for figure in figures.all {
    if figure.view is :cutaway(plane) { sketch.outline(Panel(:cut(plane), size), :plane) }
  }

  if lit is some(surface) { sketch.outline(Panel(surface, size), :lit) }

  // Each hidden part is drawn on the first cut that exposes it.
  for feature in job.features.all {
    if feature.is_hidden() and figures.showing(feature).first()?.view is some(:cutaway(plane)) {
      Glyph(feature, job.features, Panel(:cut(plane), size)).draw(edit sketch, ink: :phantom)
    }
  }

  sketch
}

// The name goes just above or below the side, wherever no other side is in the way.
fn name_side(edit sketch: Sketch, panel: Panel) {
  side = panel.seen_from
  downward = if side == :top or (side != :bottom and sketch.camera.pitch < 0.0) {
    -1.0
  } else {
    1.0
  }

  (x, y) = (panel.width / 2.0, panel.height / 2.0)
  edges = [Point(-x, 0.0), Point(x, 0.0), Point(0.0, -y), Point(0.0, y)]
  edge =
    edges.map(it => sketch.on_paper(panel.locate(it))).max_by(it => it.y * downward) else return
  at = Point(edge.x * 1.25, edge.y + 8.0 * downward)
  sketch.labels.push(Label { ink: :side_name, at, text: side.name })
}
