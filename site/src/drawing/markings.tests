import ../rules/box { Axis, Corner, Place, Side, Spot, all_spots, thirds }
import ../rules/captions { caption }
import ../rules/features { Feature, Motion, Shape }
import ../rules/figures { Surface }
import ../rules/helpers {
  Answers, inside, job_with, loose_job, moving, outside, small, tiny_everywhere,
}
import ../rules/job { Length }
import ../rules/lean { plans_for }
import ../rules/plan { plan_for }
import ./glyphs { Glyph }
import ./sketch { Label, Stroke }

fn marks(sketch: Sketch) -> List<Text> {
  sketch.labels.filter(label => label.ink == :marking).map(label => label.text)
}

fn mark_of(figures: FigureList, child: Figure) -> Text {
  if child.view is :enlarged(_, _) { area_letters(figures, child) } else { "{child.number}" }
}

fn expect_marks_on_parents(job: Job, plan: Plan) {
  figures = plan.figures
  for figure in figures.all {
    found = marks(marked_sketch(job, plan, figure))
    for child in figures.all {
      wanted = match child.view {
        :cutaway(_) if child.parent == figure.number => 2
        :enlarged(_, _) if child.parent == figure.number => 1
        else => 0
      }

      expect found.count(text => text == mark_of(figures, child)) == wanted
    }
  }
}

test "each cutaway and enlargement is marked on its parent, and nowhere else" (answers: Answers) {
  job = answers.job()
  expect_marks_on_parents(job, plan_for(job))
}

test "so it is in the lean set" (seed: u32) {
  job = loose_job(seed)
  expect_marks_on_parents(job, plans_for(job).lean)
}

test "a low, level cut is a line across the lower third, with arrows that look down" {
  job = job_with([outside("dial", :front), inside("cell", 0, 2, 0), inside("coil", 2, 2, 2)])
  plan = plan_for(job)
  figures = plan.figures
  strokes = marked_sketch(job, plan, figures.all[1]).strokes

  // The front is 106 units square, and the line overshoots it by 11.
  line = strokes.filter(it => it.ink == :marking).flat_map(it => it.points)
  expect line.map(end => "{end.x.to_fixed(0)},{end.y.to_fixed(0)}") == ["-64,35", "64,35"]
  expect strokes.filter(it => it.ink == :arrow).map(it => it.points[1].y.to_fixed(0))
    == ["47", "47"]
}

test "the circle of an enlarged area is round the tiny feature" {
  job = job_with([small(outside("pin", :front, 2, 0))])
  plan = plan_for(job)
  figures = plan.figures
  strokes = marked_sketch(job, plan, figures.all[1]).strokes

  // The circle begins at three o'clock, where it touches the right edge of the upper third.
  start = strokes.filter(it => it.ink == :marking)[0].points[0]
  expect (start.x.round(), start.y.round()) == (53.0, -35.0)
}

fn distance(a: Point, b: Point) -> F64 {
  step = a.plus(b, times: -1.0)
  (step.x * step.x + step.y * step.y).sqrt()
}

test "an area's letter isn't written inside the circle next to it" {
  job = job_with([small(outside("pin", :front, 1, 1)), small(outside("clip", :front, 2, 1))])
  plan = plan_for(job)
  figures = plan.figures
  labels = marked_sketch(job, plan, figures.all[1]).labels

  // The pin's circle is in the middle of the paper, and is 35 units across.
  clip_area = labels.first_where(label => label.text == "B") else panic("area B isn't marked")
  expect distance(clip_area.at, Point {}) > 17.7
}

// A circle is measured from its middle, and a section line from its nearer end.
fn distance_to(mark: Stroke, point: Point) -> F64 {
  (first, half_way) = (mark.points[0], mark.points[mark.points.size / 2])
  if mark.points.size == 2 {
    return min(distance(first, point), distance(half_way, point))
  }

  distance(Point {}.plus(first.plus(half_way), times: 0.5), point)
}

test "each label is nearest to its own circle or line, on a box of any shape" {
  // Every area of the front is enlarged, and three parallel cuts are marked on another side.
  pins = all_spots.map(it => small(outside("pin {it.column} {it.row}", :front, it.column, it.row)))
  gears = all_spots.flat_map(it => thirds.map(back => inside("gear", it.column, it.row, back)))
  var job = job_with(pins + gears + [outside("dial", each(Side.right, Side.top))])
  for axis in Axis.all { job.pair(axis).distance = each(4, 7, 10) }

  plan = plan_for(job)
  figures = plan.figures
  for figure in figures.all {
    sketch = marked_sketch(job, plan, figure)
    drawn = sketch.strokes.filter(it => it.ink == :marking)
    children = figures.all.filter(it => it.parent == figure.number)
    expect drawn.size == children.size
    for at, child in children {
      for label in sketch.labels {
        if label.ink != :marking or label.text != mark_of(figures, child) { continue }
        expect drawn.min_by(mark => distance_to(mark, label.at)) == drawn[at]
      }
    }
  }
}

test "a long job's sketch doesn't have both an area 12 and a part 12" {
  pins = all_spots.map(it => small(outside("pin {it.column} {it.row}", :front, it.column, it.row)))
  job = job_with(pins + [outside("dial", :top)])
  plan = plan_for(job)
  figures = plan.figures
  expect figures.all.size == 12
  expect marked_sketch(job, plan, figures.all[1]).labels.count(it => it.text == "12") == 1
}

// What an enlarged view's caption calls its area.
fn area_in(words: Str) -> Text {
  rest = words.cut_text(" of area ").1 else panic("the caption names no area")
  rest.cut(' ').0
}

fn expect_areas_to_be_told_apart(job: Job) {
  plan = plan_for(job)
  var taken = Set.of(job.features.all.map(it => "{it.numeral}"))
  for figure in plan.figures.all {
    if figure.view is :cutaway(_) { taken.add("{figure.number}") }
  }

  for parent in plan.figures.all {
    areas = plan.figures.all
      .filter(it => it.view is :enlarged(_, _) and it.parent == parent.number)
      .map(it => area_in(caption(job, plan, it)))
    found = marks(marked_sketch(job, plan, parent))
    for area in areas {
      expect found.count(text => text == area) == 1
      expect not taken.has(area)
      taken.add(area)
    }
  }
}

test "the name of an area in its caption is on its parent, and means nothing else" (
  answers: Answers,
) {
  expect_areas_to_be_told_apart(answers.job())
}

test "that holds even if every place is enlarged" {
  expect_areas_to_be_told_apart(job_with(tiny_everywhere()))
}

// Half of a label's width and height, in the widest and tallest of the usual serif fonts.
fn half_size(label: Label) -> Point {
  each_one = if label.text[0].is_digit() { 6.4 } else if label.text.size == 1 { 11.0 } else { 9.7 }
  Point(each_one * F64(label.text.size) / 2.0, 6.9)
}

// Labels that are side by side need a space between them, or they read as one.
fn expect_labels_apart(sketch: Sketch) {
  for at, label in sketch.labels {
    half = half_size(label)
    expect label.at.x.abs() + half.x <= 100.0 and label.at.y.abs() + half.y <= 75.0
    for other in sketch.labels[..at] {
      (apart, touching) = (label.at.plus(other.at, times: -1.0), half.plus(half_size(other)))
      expect apart.x.abs() >= touching.x + 3.0 or apart.y.abs() > touching.y
    }
  }
}

fn is_within(point: Point, outline: [Point]) -> Bool {
  outline.any(it => it.x <= point.x)
    and outline.any(it => it.x >= point.x)
    and outline.any(it => it.y <= point.y)
    and outline.any(it => it.y >= point.y)
}

fn expect_leaders_to_join(job: Job, figure: Figure, sketch: Sketch) {
  numerals = sketch.labels.filter(it => it.ink == :numeral)
  leaders = sketch.strokes.filter(it => it.ink == :leader)
  expect leaders.size == numerals.size
  for at, numeral in numerals {
    feature = job.features.all.first_where(it => "{it.numeral}" == numeral.text)
      else panic("no feature has that numeral")
    surface = match feature.place {
      :outside(side, _) => Surface.side(side)
      :inside(_) => figure.view.surface() else panic("a perspective shows nothing hidden")
    }

    var alone = Sketch { camera: sketch.camera, scale: sketch.scale, focus: sketch.focus }
    Glyph(feature, job.features, Panel(surface, size_of(job))).draw(edit alone)
    [at_part, at_numeral] = leaders[at].points else panic("a leader is one straight line")
    expect is_within(at_part, alone.strokes.flat_map(it => it.points))
    expect distance(at_numeral, numeral.at) < 8.0
    expect numerals.min_by(it => distance(it.at, at_numeral)) == numeral
  }
}

fn expect_readable_sketches(job: Job) {
  plans = plans_for(job)
  for plan in [plans.full, plans.lean] {
    for figure in plan.figures.all {
      sketch = marked_sketch(job, plan, figure)
      expect_labels_apart(sketch)
      expect_leaders_to_join(job, figure, sketch)
    }
  }
}

fn shaped(job: Job, lengths: [Length]) -> Job {
  var resized = job
  for at, axis in Axis.all { resized.pair(axis).distance = lengths[at] }
  resized
}

// Sixteen parts, which take turns at a few places or at many.
data Crowd { looks: [(Shape, Bool, Bool); 16], first: Place, others: List<Place> }

fn Crowd.features(self) -> List<Feature> {
  places = [@first] + @others
  List.filled_by(16, at => {
    (shape, is_small, moves) = @looks[at]
    motion = if moves { some(Motion.slides) } else { none }
    Feature { name: "part {at}", place: places[at % places.size], shape, is_small, motion }
  })
}

test "with 16 parts anywhere, labels stand apart on the sheet, and leaders join their own" (
  crowd: Crowd,
  lengths: [Length; 3],
) {
  expect_readable_sketches(shaped(job_with(crowd.features()), lengths))
}

test "that holds with all 16 in any one spot, on a box of the most extreme shapes" {
  (side, spot) = (each(Side.front, Side.top), each(all_spots))
  job = job_with(List.filled(16, small(outside("pin", side, spot.column, spot.row))))
  expect_readable_sketches(shaped(job, [each(4, 10), each(4, 10), each(4, 10)]))
}

test "that holds on a side of any shape with nine areas of two letters, and three section lines" {
  side = each(Side.front, Side.right, Side.top)
  hidden = tiny_everywhere()[..27]
  seen = List.filled_by(16, at => {
    spot = all_spots[if at < 9 { at } else { 3 }]
    small(outside("clip {at}", side, spot.column, spot.row))
  })

  (across, up) = (each(4..=10), each(4..=10))
  job = shaped(
    job_with(hidden + seen),
    if side == :top { [up, across, 7] } else { [across, across, up] },
  )
  plan = plan_for(job)
  figures = plan.figures
  sketch = marked_sketch(job, plan, figures.all[1])
  expect sketch.labels.size == 16 + 9 + 6
  expect_labels_apart(sketch)
  expect_leaders_to_join(job, figures.all[1], sketch)
}

test "16 numerals stand apart on a second perspective" (spots: [Spot; 16], lengths: [Length; 3]) {
  sides = [Side.rear, Side.left, Side.bottom]
  parts = List.filled_by(16, at => outside("pip", sides[at % 3], spots[at].column, spots[at].row))
  job = shaped(job_with(parts), lengths)
  expect plans_for(job).lean.figures.all.size == 2
  expect_readable_sketches(job)
}

test "16 numerals stand apart from any corner" (
  corner: Corner,
  spots: [Spot; 16],
  lengths: [Length; 3],
) {
  sides = Axis.all.map(axis => corner.side(axis))
  parts = List.filled_by(16, at => outside("pip", sides[at % 3], spots[at].column, spots[at].row))
  expect_readable_sketches(Job { ..shaped(job_with(parts), lengths), corner })
}

fn phantom_lines(sketch: Sketch) -> List<Stroke> { sketch.strokes.filter(it => it.ink == :phantom) }

// Each of these jobs' parts is round, and so takes one line.
test "a sketch has broken lines for the parts that its caption says, as a moved view would" (
  seed: u32,
) {
  job = loose_job(seed)
  lean = plans_for(job).lean
  for figure in lean.figures.all {
    if figure.view is :moved(_) { continue }
    lines = phantom_lines(marked_sketch(job, lean, figure))
    expect lines.size == lean.in_broken_lines(job.features.all, figure.view).size
    expect lines.is_empty() != caption(job, lean, figure).contains("The broken lines show")
    if not lines.is_empty() and figure.view.surface() is some(surface) {
      expect lines == phantom_lines(sheets.sketch_of(job, :moved(surface)))
    }
  }
}

fn expect_broken_lines_beside_first_part(job: Job, side: Side) {
  (part, lean) = (job.features.all[0], plans_for(job).lean)
  sketch = marked_sketch(job, lean, lean.figures.showing(part)[0])
  glyph = Glyph(part, job.features, Panel(:side(side), size_of(job)))
  points = phantom_lines(sketch).flat_map(line => line.points)
  expect not points.is_empty()
  for point in points {
    expect point.x.abs() < 100.0 and point.y.abs() < 75.0
    expect distance(point, glyph.on_paper(Point {}, sketch)) < 4.0 * glyph.radius * sketch.scale
  }
}

test "on a perspective, broken lines are beside their own part, and on the sheet" (
  spot: Spot,
  shape: Shape,
  motion: Motion,
  lengths: [Length; 3],
) {
  for side in Side.all {
    part = Feature { ..moving(outside("lid", side, spot.column, spot.row), motion), shape }
    job = shaped(job_with([part, outside("foot", :bottom), outside("plug", :rear)]), lengths)
    expect plans_for(job).lean.figures.all.size == 2
    expect_broken_lines_beside_first_part(job, side)
    for corner in Corner.all {
      if corner.faces(side) {
        expect_broken_lines_beside_first_part(Job { ..job, corner }, side)
      }
    }
  }
}
