// A line drawing as plain data, so that it can be tested without a page.
import ./space { Camera, Panel, Point, Vector }

// The style sheet has a class for each of these.
pub type Ink =
  | body
  | wall
  | feature
  | phantom
  | marking
  | arrow
  | leader
  | numeral
  | behind
  | plane
  | lit
  | side_name

pub data Stroke { ink: Ink, points: List<Point> }
pub data Label { ink: Ink, at: Point, text: Text }

// `focus` is drawn in the middle of the paper, and `scale` is how long a unit of the box is there.
pub data Sketch {
  camera: Camera,
  scale: F64,
  focus: Vector = Vector {},
  strokes: List<Stroke> = [],
  labels: List<Label> = [],
}

pub fn Sketch.on_paper(self, position: Vector) -> Point {
  Point {}.plus(@camera.flatten(position.plus(@focus, times: -1.0)), times: @scale)
}

// Draws a line whose points are on the paper.
pub fn Sketch.draw(edit self, ink: Ink, points: [Point]) { @strokes.push(Stroke { ink, points }) }

// Draws a line whose points are on a panel.
pub fn Sketch.draw_on(edit self, panel: Panel, ink: Ink, points: [Point]) {
  @draw(ink, points.map(point => @on_paper(panel.locate(point))))
}

pub fn Sketch.outline(edit self, panel: Panel, ink: Ink, inset: F64 = 0.0) {
  @draw_on(panel, ink, rectangle(panel.width / 2.0 - inset, panel.height / 2.0 - inset))
}

pub fn Sketch.write(edit self, ink: Ink, at: Point, text: Str) {
  @labels.push(Label { ink, at, text })
}

// `x` and `y` are half of its width and its height.
pub fn rectangle(x: F64, y: F64) -> List<Point> {
  [Point(-x, -y), Point(x, -y), Point(x, y), Point(-x, y), Point(-x, -y)]
}

// Goes clockwise from three o'clock.
pub fn arc(middle: Point, radius: F64, degrees: F64 = 360.0) -> List<Point> {
  List.filled_by(41, step => {
    angle = space.radians(degrees * F64(step) / 40.0)
    middle.plus(Point(angle.cos(), angle.sin()), times: radius)
  })
}
