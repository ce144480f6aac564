import ../rules/box { Corner, Plane, Side, Spot }
import ../rules/captions { caption }
import ../rules/features { Feature, Motion, Shape }
import ../rules/helpers { Answers, inside, job_with, loose_job, moving, outside, turning }
import ../rules/job { Length }
import ../rules/lean { plan_both_sets }
import ../rules/plan { plan_full_set }
import ./drawing_helpers { distance, shaped }
import ./glyphs { Glyph }
import ./sketch { Stroke }
import ./space { Panel, Point, size_of }

test "each sketch labels just the features that its figure is proved to show" (answers: Answers) {
  job = answers.job()
  plan = plan_full_set(job)
  for figure in plan.figures.all {
    shown = job.features.all.filter(it => figure.view.shows(it)).map(it => "{it.numeral}")
    labels = sketch_of(job, plan, figure.view).labels.filter(label => label.ink != :marking)
    expect labels.map(label => label.text).sorted() == shown.sorted()
  }
}

test "only a moving part gets phantom lines, and only in its moved figure" {
  job = job_with([turning(outside("dial", :top)), outside("lamp", :top, 0, 0)])
  plan = plan_full_set(job)
  expect sketch_of(job, plan, :moved(:side(:top))).strokes.count(it => it.ink == :phantom) == 1
  expect sketch_of(job, plan, :outside(:top)).strokes.count(it => it.ink == :phantom) == 0
}

// The middle of the only feature that the view shows, which has to be round.
fn middle_in(feature: Feature, view: View) -> (F64, F64) {
  job = job_with([feature])
  strokes = sketch_of(job, plan_full_set(job), view).strokes
  circle = strokes.filter(it => it.ink == :feature).flat_map(it => it.points)
  across = circle[0].plus(circle[circle.size / 2])
  ((across.x / 2.0).round(), (across.y / 2.0).round())
}

// A cube's side is 106 units square, so its thirds are 35 units apart.
test "a feature is drawn where it was put" {
  (dial, gear) = (outside("dial", :rear, 0, 2), inside("gear", 1, 0, 2))
  expect middle_in(dial, :outside(:rear)) == (-35.0, 35.0)
  expect middle_in(dial, :enlarged(:side(:rear), dial.place)) == (0.0, 0.0)
  expect middle_in(gear, :cutaway(Plane { axis: :width, level: 1 })) == (35.0, -35.0)
  expect middle_in(gear, :cutaway(Plane { axis: :height, level: 0 })) == (0.0, -35.0)
}

fn phantom_lines(sketch: Sketch) -> List<Stroke> { sketch.strokes.filter(it => it.ink == :phantom) }

// Each of these jobs' parts is round, and so takes one line.
test "a sketch has broken lines for the parts that its caption says, as a moved view would" (
  seed: u32,
) {
  job = loose_job(seed)
  lean = plan_both_sets(job).lean
  for figure in lean.figures.all {
    if figure.view is :moved(_) { continue }
    lines = phantom_lines(sketch_of(job, lean, figure.view))
    expect lines.size == lean.in_broken_lines(job.features.all, figure.view).size
    expect lines.is_empty() != caption(job, lean, figure).contains("The broken lines show")
    if not lines.is_empty() and figure.view.surface() is some(surface) {
      expect lines == phantom_lines(sketch_of(job, lean, :moved(surface)))
    }
  }
}

fn expect_broken_lines_beside_first_part(job: Job, side: Side) {
  (part, lean) = (job.features.all[0], plan_both_sets(job).lean)
  sketch = sketch_of(job, lean, lean.figures.showing(part)[0].view)
  glyph = Glyph(part, job.features, Panel(:side(side), size_of(job)))
  points = phantom_lines(sketch).flat_map(line => line.points)
  expect not points.is_empty()
  for point in points {
    expect point.x.abs() < 100.0 and point.y.abs() < 75.0
    expect distance(point, glyph.on_paper(Point {}, sketch)) < 4.0 * glyph.radius * sketch.scale
  }
}

test "on a perspective, broken lines are beside their own part, and on the sheet" (
  spot: Spot,
  shape: Shape,
  motion: Motion,
  lengths: [Length; 3],
) {
  for side in Side.all {
    part = Feature { ..moving(outside("lid", side, spot.column, spot.row), motion), shape }
    job = shaped(job_with([part, outside("foot", :bottom), outside("plug", :rear)]), lengths)
    expect plan_both_sets(job).lean.figures.all.size == 2
    expect_broken_lines_beside_first_part(job, side)
    for corner in Corner.all {
      if corner.faces(side) {
        expect_broken_lines_beside_first_part(Job { ..job, corner }, side)
      }
    }
  }
}
