import ../rules/box { Axis, Corner, Place, Side, Spot, all_spots }
import ../rules/features { Feature, Motion, Shape }
import ../rules/figures { Figure, Surface }
import ../rules/helpers { job_with, outside, small, tiny_everywhere }
import ../rules/job { Job, Length }
import ../rules/lean { plan_both_sets }
import ../rules/plan { plan_full_set }
import ./drawing_helpers { distance, shaped }
import ./sheets { sketch_of }
import ./space { Panel, size_of }

// Half of a label's width and height, in the widest and tallest of the usual serif fonts.
fn half_size(label: Label) -> Point {
  each_one = if label.text[0].is_digit() { 6.4 } else if label.text.size == 1 { 11.0 } else { 9.7 }
  Point(each_one * F64(label.text.size) / 2.0, 6.9)
}

// Labels that are side by side need a space between them, or they read as one.
fn expect_labels_apart(sketch: Sketch) {
  for at, label in sketch.labels {
    half = half_size(label)
    expect label.at.x.abs() + half.x <= 100.0 and label.at.y.abs() + half.y <= 75.0
    for other in sketch.labels[..at] {
      (apart, touching) = (label.at.plus(other.at, times: -1.0), half.plus(half_size(other)))
      expect apart.x.abs() >= touching.x + 3.0 or apart.y.abs() > touching.y
    }
  }
}

fn is_within(point: Point, outline: [Point]) -> Bool {
  outline.any(it => it.x <= point.x)
    and outline.any(it => it.x >= point.x)
    and outline.any(it => it.y <= point.y)
    and outline.any(it => it.y >= point.y)
}

fn expect_leaders_to_join(job: Job, figure: Figure, sketch: Sketch) {
  numerals = sketch.labels.filter(it => it.ink == :numeral)
  leaders = sketch.strokes.filter(it => it.ink == :leader)
  expect leaders.size == numerals.size
  for at, numeral in numerals {
    feature = job.features.all.first_where(it => "{it.numeral}" == numeral.text)
      else panic("no feature has that numeral")
    surface = match feature.place {
      :outside(side, _) => Surface.side(side)
      :inside(_) => figure.view.surface() else panic("a perspective shows nothing hidden")
    }

    var alone = Sketch { camera: sketch.camera, scale: sketch.scale, focus: sketch.focus }
    Glyph(feature, job.features, Panel(surface, size_of(job))).draw(edit alone)
    [at_part, at_numeral] = leaders[at].points else panic("a leader is one straight line")
    expect is_within(at_part, alone.strokes.flat_map(it => it.points))
    expect distance(at_numeral, numeral.at) < 8.0
    expect numerals.min_by(it => distance(it.at, at_numeral)) == numeral
  }
}

fn expect_readable_sketches(job: Job) {
  plans = plan_both_sets(job)
  for plan in [plans.full, plans.lean] {
    for figure in plan.figures.all {
      sketch = sketch_of(job, plan, figure.view)
      expect_labels_apart(sketch)
      expect_leaders_to_join(job, figure, sketch)
    }
  }
}

// Sixteen parts, which take turns at a few places or at many.
data Crowd { looks: [(Shape, Bool, Bool); 16], first: Place, others: List<Place> }

fn Crowd.features(self) -> List<Feature> {
  places = [@first] + @others
  List.filled_by(16, at => {
    (shape, is_small, is_moving) = @looks[at]
    motion = if is_moving { some(Motion.slides) } else { none }
    Feature { name: "part {at}", place: places[at % places.size], shape, is_small, motion }
  })
}

test "with 16 parts anywhere, labels stand apart on the sheet, and leaders join their own" (
  crowd: Crowd,
  lengths: [Length; 3],
) {
  expect_readable_sketches(shaped(job_with(crowd.features()), lengths))
}

test "with 16 parts in any one spot of an extreme box, labels stand apart and leaders join" {
  (side, spot) = (each(Side.front, Side.top), each(all_spots))
  job = job_with(List.filled(16, small(outside("pin", side, spot.column, spot.row))))
  expect_readable_sketches(shaped(job, [each(4, 10), each(4, 10), each(4, 10)]))
}

test "labels stand apart on a side of any shape with nine two-letter areas and three section lines" {
  side = each(Side.front, Side.right, Side.top)
  hidden = tiny_everywhere()[..27]
  seen = List.filled_by(16, at => {
    spot = all_spots[if at < 9 { at } else { 3 }]
    small(outside("clip {at}", side, spot.column, spot.row))
  })

  (across, up) = (each(4..=10), each(4..=10))
  job = shaped(
    job_with(hidden + seen),
    if side == :top { [up, across, 7] } else { [across, across, up] },
  )
  plan = plan_full_set(job)
  figures = plan.figures
  sketch = sketch_of(job, plan, figures.all[1].view)
  expect sketch.labels.size == 16 + 9 + 6
  expect_labels_apart(sketch)
  expect_leaders_to_join(job, figures.all[1], sketch)
}

test "16 numerals stand apart on a second perspective" (spots: [Spot; 16], lengths: [Length; 3]) {
  sides = [Side.rear, Side.left, Side.bottom]
  parts = List.filled_by(16, at => outside("pip", sides[at % 3], spots[at].column, spots[at].row))
  job = shaped(job_with(parts), lengths)
  expect plan_both_sets(job).lean.figures.all.size == 2
  expect_readable_sketches(job)
}

test "16 numerals stand apart from any corner" (
  corner: Corner,
  spots: [Spot; 16],
  lengths: [Length; 3],
) {
  sides = Axis.all.map(axis => corner.side(axis))
  parts = List.filled_by(16, at => outside("pip", sides[at % 3], spots[at].column, spots[at].row))
  expect_readable_sketches(Job { ..shaped(job_with(parts), lengths), corner })
}
