// The outline of a view with its parts drawn on it, which every sketch starts from.
import ../rules/box { Place, Side }
import ../rules/figures { Surface, View }
import ../rules/job { Job }
import ./glyphs { Glyph, middle_on, room_on }
import ./sketch { Sketch, arc }
import ./space { Camera, Panel, Point, size_of }

const lens_radius = 62.0

// `glyphs` has the parts that are drawn in the sketch. None has its numeral yet.
pub data Scene { sketch: Sketch, glyphs: List<Glyph> }

fn Scene.new(take outline: Sketch, take glyphs: List<Glyph>) -> Scene {
  for glyph in glyphs { glyph.draw(edit outline) }
  Scene { sketch: outline, glyphs }
}

pub fn scene_of(job: Job, view: View) -> Scene {
  match view {
    :perspective(corner) => perspective(job, Camera.at(corner))
    :outside(side) => square_on(job, :side(side))
    :cutaway(plane) => square_on(job, :cut(plane))
    :moved(surface) => square_on(job, surface)
    :enlarged(surface, place) => enlarged(job, surface, place)
  }
}

// The box's diagonal sets the scale, so that it fits however it's turned.
pub fn perspective(job: Job, camera: Camera) -> Scene {
  size = size_of(job)
  var sketch = Sketch { camera, scale: 136.0 / size.dot(size).sqrt() }
  seen = Side.all.filter(side => camera.sees(side))
  for side in seen { sketch.outline(Panel(:side(side), size), :body) }
  Scene(sketch, seen.flat_map(side => glyphs_on(job, :side(side))))
}

fn square_on(job: Job, surface: Surface) -> Scene {
  panel = Panel(surface, size_of(job))
  scale = min(146.0 / panel.width, 106.0 / panel.height)
  var sketch = Sketch { camera: panel.camera(), scale }
  if surface is :cut(_) {
    sketch.outline(panel, :wall, inset: -4.0 / scale)
    sketch.outline(panel, :body, inset: 2.0 / scale)
  } else {
    sketch.outline(panel, :body)
  }

  Scene(sketch, glyphs_on(job, surface))
}

fn enlarged(job: Job, surface: Surface, place: Place) -> Scene {
  panel = Panel(surface, size_of(job))
  var sketch = Sketch {
    camera: panel.camera(),
    scale: 2.0 * lens_radius / room_on(panel),
    focus: panel.locate(middle_on(panel, place)),
  }

  sketch.draw(:body, arc(Point {}, lens_radius))
  Scene(sketch, glyphs_on(job, surface).filter(glyph => glyph.feature.place == place))
}

fn glyphs_on(job: Job, surface: Surface) -> List<Glyph> {
  panel = Panel(surface, size_of(job))
  job.features.all.filter(it => surface.has(it)).map(it => Glyph(it, job.features, panel))
}
