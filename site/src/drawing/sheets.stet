// A thumbnail sketch of each figure, on paper that's 200 units wide and 150 high.
import ../rules/box { Place, Side }
import ../rules/features { Feature }
import ../rules/figures { Surface, View }
import ../rules/job { Job }
import ./glyphs { Glyph, middle_on, room_on }
import ./numerals
import ./sketch { Sketch, arc }
import ./space { Camera, Panel, Point, size_of }

const lens_radius = 62.0

pub fn sketch_of(job: Job, view: View) -> Sketch {
  sketch_with(job, view, [], _ => {})
}

// `broken` has the parts to draw in their second positions, in a view that isn't a moved one. The
// numerals are written last, so that they keep clear of any labels that `add_marks` writes.
pub fn sketch_with(job: Job, view: View, broken: [Feature], add_marks: fn(edit Sketch)) -> Sketch {
  (outline, glyphs) = match view {
    :perspective(corner) => perspective(job, Camera.at(corner))
    :outside(side) => square_on(job, :side(side))
    :cutaway(plane) => square_on(job, :cut(plane))
    :moved(surface) => square_on(job, surface)
    :enlarged(surface, place) => enlarged(job, surface, place)
  }

  var sketch = outline
  for glyph in glyphs { glyph.draw(edit sketch) }
  for glyph in glyphs {
    motion = glyph.feature.motion else continue
    if view is :moved(_) or broken.has(glyph.feature) { glyph.draw_moved(edit sketch, motion) }
  }

  add_marks(edit sketch)
  numerals.write_apart(edit sketch, glyphs)
  sketch
}

pub fn turning_box(job: Job, camera: Camera) -> Sketch {
  (outline, glyphs) = perspective(job, camera)
  var sketch = outline
  for glyph in glyphs { glyph.draw(edit sketch) }
  numerals.write_in_usual_places(edit sketch, glyphs)
  sketch
}

fn glyphs_on(job: Job, surface: Surface) -> List<Glyph> {
  panel = Panel(surface, size_of(job))
  job.features.all.filter(it => surface.has(it)).map(it => Glyph(it, job.features, panel))
}

// Each of these returns the view's outline, and the parts that go on it.

// The box's diagonal sets the scale, so that it fits however it's turned.
fn perspective(job: Job, camera: Camera) -> (Sketch, List<Glyph>) {
  size = size_of(job)
  var sketch = Sketch { camera, scale: 136.0 / size.dot(size).sqrt() }
  seen = Side.all.filter(side => camera.sees(side))
  for side in seen { sketch.outline(Panel(:side(side), size), :body) }
  (sketch, seen.flat_map(side => glyphs_on(job, :side(side))))
}

fn square_on(job: Job, surface: Surface) -> (Sketch, List<Glyph>) {
  panel = Panel(surface, size_of(job))
  scale = min(146.0 / panel.width, 106.0 / panel.height)
  var sketch = Sketch { camera: panel.camera(), scale }
  if surface is :cut(_) {
    sketch.outline(panel, :wall, inset: -4.0 / scale)
    sketch.outline(panel, :body, inset: 2.0 / scale)
  } else {
    sketch.outline(panel, :body)
  }

  (sketch, glyphs_on(job, surface))
}

fn enlarged(job: Job, surface: Surface, place: Place) -> (Sketch, List<Glyph>) {
  panel = Panel(surface, size_of(job))
  var sketch = Sketch {
    camera: panel.camera(),
    scale: 2.0 * lens_radius / room_on(panel),
    focus: panel.locate(middle_on(panel, place)),
  }

  sketch.draw(:body, arc(Point {}, lens_radius))
  (sketch, glyphs_on(job, surface).filter(glyph => glyph.feature.place == place))
}
