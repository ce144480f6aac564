// A thumbnail sketch of each figure, on paper that's 200 units wide and 150 high.
import ../rules/box { Place, Side }
import ../rules/figures { Surface, View }
import ../rules/job { Job }
import ./glyphs { Glyph, middle_on, room_on }
import ./sketch { Sketch, arc }
import ./space { Camera, Panel, Point, size_of }

const lens_radius = 62.0

pub fn sketch_of(job: Job, view: View) -> Sketch {
  match view {
    :perspective(corner) => perspective(job, Camera.at(corner))
    :outside(side) => square_on(job, :side(side))
    :cutaway(plane) => square_on(job, :cut(plane))
    :moved(surface) => moved(job, surface)
    :enlarged(surface, place) => enlarged(job, surface, place)
  }
}

fn glyphs_on(job: Job, surface: Surface) -> List<Glyph> {
  panel = Panel(surface, size_of(job))
  job.features.all.filter(it => surface.has(it)).map(it => Glyph(it, job.features, panel))
}

fn draw_labeled(edit sketch: Sketch, glyphs: [Glyph]) {
  for glyph in glyphs {
    glyph.draw(edit sketch)
    glyph.label(edit sketch)
  }
}

// The box's diagonal sets the scale, so that it fits however it's turned.
pub fn perspective(job: Job, camera: Camera) -> Sketch {
  size = size_of(job)
  var sketch = Sketch { camera, scale: 136.0 / size.dot(size).sqrt() }
  seen = Side.all.filter(side => camera.sees(side))
  for side in seen { sketch.outline(Panel(:side(side), size), :body) }
  for side in seen { draw_labeled(edit sketch, glyphs_on(job, :side(side))) }
  sketch
}

fn square_on(job: Job, surface: Surface) -> Sketch {
  panel = Panel(surface, size_of(job))
  scale = min(146.0 / panel.width, 106.0 / panel.height)
  var sketch = Sketch { camera: panel.camera(), scale }
  if surface is :cut(_) {
    sketch.outline(panel, :wall, inset: -4.0 / scale)
    sketch.outline(panel, :body, inset: 2.0 / scale)
  } else {
    sketch.outline(panel, :body)
  }

  draw_labeled(edit sketch, glyphs_on(job, surface))
  sketch
}

fn moved(job: Job, surface: Surface) -> Sketch {
  var sketch = square_on(job, surface)
  for glyph in glyphs_on(job, surface) {
    if glyph.feature.motion is some(motion) { glyph.draw_moved(edit sketch, motion) }
  }

  sketch
}

fn enlarged(job: Job, surface: Surface, place: Place) -> Sketch {
  panel = Panel(surface, size_of(job))
  var sketch = Sketch {
    camera: panel.camera(),
    scale: 2.0 * lens_radius / room_on(panel),
    focus: panel.locate(middle_on(panel, place)),
  }

  sketch.draw(:body, arc(Point {}, lens_radius))
  draw_labeled(edit sketch, glyphs_on(job, surface).filter(glyph => glyph.feature.place == place))
  sketch
}
