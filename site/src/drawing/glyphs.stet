// The simple shapes that stand for features, and where they go.
import ../rules/box { Place }
import ../rules/features { Feature, Features, Motion, Shape }
import ./sketch { Ink, Sketch, arc, rectangle }
import ./space { Panel, Point, offset }

// Each shape is about two units across.
fn lines_of(shape: Shape) -> List<List<Point>> {
  match shape {
    :round => [arc(Point {}, 0.9)]
    :square => [rectangle(0.8, 0.8)]
    :wide => [rectangle(1.25, 0.5)]
    :tall => [rectangle(0.5, 1.15)]
    :grille => [-0.75, -0.25, 0.25, 0.75].map(y => [-0.9, 0.9].map(x => Point(x, y)))
  }
}

pub fn middle_on(panel: Panel, place: Place) -> Point {
  spot = match place {
    :outside(_, own) => own
    :inside(cell) => panel.seen_from.spot_of(cell)
  }

  Point(offset(spot.column, panel.width), offset(spot.row, panel.height))
}

// The side of the largest square that fits in a ninth of the panel.
pub fn room_on(panel: Panel) -> F64 { min(panel.width, panel.height) / 3.0 }

pub data Glyph { feature: Feature, panel: Panel, middle: Point, radius: F64 }

// Features in the same place shrink, and share it in rows.
pub fn Glyph.new(feature: Feature, among: Features, panel: Panel) -> Glyph {
  neighbors = among.at(feature.place)
  turn = neighbors.count(other => other.numeral < feature.numeral)
  var columns = 1
  while columns * columns < neighbors.size { columns += 1 }
  rows = neighbors.size.ceil_div(columns)

  room = room_on(panel) / F64(columns)
  slot =
    Point(F64(turn % columns) - F64(columns - 1) / 2.0, F64(turn / columns) - F64(rows - 1) / 2.0)
  Glyph {
    feature,
    panel,
    middle: middle_on(panel, feature.place).plus(slot, times: room),
    radius: room * if feature.is_small { 0.14 } else { 0.3 },
  }
}

pub fn Glyph.draw(self, edit sketch: Sketch, ink: Ink = :feature) {
  for line in lines_of(@feature.shape) {
    sketch.draw_on(@panel, ink, line.map(point => @middle.plus(point, times: @radius)))
  }
}

// Neighbors' numerals lead off in different directions, each away from the middle of the place that
// they share.
pub fn Glyph.outward(self) -> Point {
  away = @middle.plus(middle_on(@panel, @feature.place), times: -1.0)
  Point(if away.x < 0.0 { -0.8 } else { 0.8 }, if away.y > 0.0 { 0.6 } else { -0.6 })
}

// Where a point of the shape is drawn.
pub fn Glyph.on_paper(self, point: Point, sketch: Sketch) -> Point {
  sketch.on_paper(@panel.locate(@middle.plus(point, times: @radius)))
}

// A point on the paper that's just inside the shape, where that's nearest to the target.
pub fn Glyph.point_near(self, target: Point, sketch: Sketch) -> Point {
  // Two steps on the paper stand for the panel's own, which a perspective slants and shortens.
  middle = @on_paper(Point {}, sketch)
  across = @on_paper(Point(0.75, 0.0), sketch).plus(middle, times: -1.0)
  down = @on_paper(Point(0.0, 0.75), sketch).plus(middle, times: -1.0)
  lines_of(@feature.shape)
      .flat_map(line => line.map(it => middle.plus(across, times: it.x).plus(down, times: it.y)))
      .min_by(point => point.distance_to(target))
    else panic("every shape has a line")
}

// Adds the moved position in phantom lines.
pub fn Glyph.draw_moved(self, edit sketch: Sketch, motion: Motion) {
  match motion {
    :turns => sketch.draw_on(@panel, :phantom, arc(@middle, @radius * 1.7, degrees: 280.0))
    :presses => Glyph { ..self, radius: @radius * 0.6 }.draw(edit sketch, ink: :phantom)
    :opens => @shifted(0.0, -1.7).draw(edit sketch, ink: :phantom)
    :slides => @shifted(-0.9, 0.9).draw(edit sketch, ink: :phantom)
    :detaches => @shifted(-2.0, 1.7).draw(edit sketch, ink: :phantom)
  }
}

fn Glyph.shifted(self, x: F64, y: F64) -> Glyph {
  Glyph { ..self, middle: @middle.plus(Point(x, y), times: @radius) }
}
