// A line drawing as plain data, so that it can be tested without a page.
import ./space { Camera, Panel, Point, Vector }

// The style sheet has a class for each of these.
pub type Ink =
  | body
  | wall
  | feature
  | phantom
  | marking
  | arrow
  | leader
  | numeral
  | behind
  | plane
  | lit
  | side_name

pub data Stroke { ink: Ink, points: List<Point> }
pub data Label { ink: Ink, at: Point, text: Text }

pub const sheet_width = 200
pub const sheet_height = 150

// Its lower right corner, measured from its middle.
const sheet_corner = Point { x: F64(sheet_width) / 2.0, y: F64(sheet_height) / 2.0 }

// Half of the room that it needs in any of the style sheet's fonts, with a space on each side.
pub fn Label.half_size(self) -> Point {
  each_one = if @text[0].is_digit() { 6.5 } else { 10.0 }
  Point(each_one * F64(@text.size) / 2.0 + 2.0, 7.0)
}

pub fn Label.touches(self, others: [Label]) -> Bool {
  half = @half_size()
  others.any(other => {
    touching = half.plus(other.half_size())
    (other.at.x - @at.x).abs() < touching.x and (other.at.y - @at.y).abs() < touching.y
  })
}

// The nearest point to its own at which all of it is on the sheet.
pub fn Label.on_sheet(self) -> Point {
  limit = sheet_corner.plus(@half_size(), times: -1.0)
  Point(@at.x.clamp(-limit.x, limit.x), @at.y.clamp(-limit.y, limit.y))
}

// `focus` is drawn in the middle of the paper, and `scale` is how long a unit of the box is there.
pub data Sketch {
  camera: Camera,
  scale: F64,
  focus: Vector = Vector {},
  strokes: List<Stroke> = [],
  labels: List<Label> = [],
}

pub fn Sketch.on_paper(self, position: Vector) -> Point {
  Point {}.plus(@camera.flatten(position.plus(@focus, times: -1.0)), times: @scale)
}

// Draws a line whose points are on the paper.
pub fn Sketch.draw(edit self, ink: Ink, points: [Point]) { @strokes.push(Stroke { ink, points }) }

// Draws a line whose points are on a panel.
pub fn Sketch.draw_on(edit self, panel: Panel, ink: Ink, points: [Point]) {
  @draw(ink, points.map(point => @on_paper(panel.locate(point))))
}

pub fn Sketch.outline(edit self, panel: Panel, ink: Ink, inset: F64 = 0.0) {
  @draw_on(panel, ink, rectangle(panel.width / 2.0 - inset, panel.height / 2.0 - inset))
}

// Draws the label in from the edge of the sheet, if it would be cut off.
pub fn Sketch.write(edit self, ink: Ink, at: Point, text: Str) {
  label = Label { ink, at, text }
  @labels.push(Label { ..label, at: label.on_sheet() })
}

// `x` and `y` are half of its width and its height.
pub fn rectangle(x: F64, y: F64) -> List<Point> {
  [Point(-x, -y), Point(x, -y), Point(x, y), Point(-x, y), Point(-x, -y)]
}

// Goes clockwise from three o'clock.
pub fn arc(middle: Point, radius: F64, degrees: F64 = 360.0) -> List<Point> {
  List.filled_by(41, step => {
    angle = space.radians(degrees * F64(step) / 40.0)
    middle.plus(Point(angle.cos(), angle.sin()), times: radius)
  })
}
