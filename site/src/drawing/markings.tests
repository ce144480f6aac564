import ../rules/box { Axis, Side, all_spots, thirds }
import ../rules/captions { caption }
import ../rules/helpers { Answers, inside, job_with, loose_job, outside, small, tiny_everywhere }
import ../rules/lean { plan_both_sets }
import ../rules/plan { Plan, plan_full_set }
import ./drawing_helpers { distance }
import ./sheets { sketch_of }
import ./sketch { Stroke }

fn marks(sketch: Sketch) -> List<Text> {
  sketch.labels.filter(label => label.ink == :marking).map(label => label.text)
}

fn mark_of(figures: FigureList, child: Figure) -> Text {
  if child.view is :enlarged(_, _) { area_letters(figures, child) } else { "{child.number}" }
}

fn expect_marks_on_parents(job: Job, plan: Plan) {
  figures = plan.figures
  for figure in figures.all {
    found = marks(sketch_of(job, plan, figure.view))
    for child in figures.all {
      wanted = match child.view {
        :cutaway(_) if child.parent == figure.number => 2
        :enlarged(_, _) if child.parent == figure.number => 1
        else => 0
      }

      expect found.count(text => text == mark_of(figures, child)) == wanted
    }
  }
}

test "each cutaway and enlargement is marked on its parent, and nowhere else" (answers: Answers) {
  job = answers.job()
  expect_marks_on_parents(job, plan_full_set(job))
}

test "in the lean set, each cutaway and enlargement is marked on just its parent" (seed: u32) {
  job = loose_job(seed)
  expect_marks_on_parents(job, plan_both_sets(job).lean)
}

test "a low, level cut is a line across the lower third, with arrows that look down" {
  job = job_with([outside("dial", :front), inside("cell", 0, 2, 0), inside("coil", 2, 2, 2)])
  plan = plan_full_set(job)
  figures = plan.figures
  strokes = sketch_of(job, plan, figures.all[1].view).strokes

  // The front is 106 units square, and the line overshoots it by 11.
  line = strokes.filter(it => it.ink == :marking).flat_map(it => it.points)
  expect line.map(end => "{end.x.to_fixed(0)},{end.y.to_fixed(0)}") == ["-64,35", "64,35"]
  expect strokes.filter(it => it.ink == :arrow).map(it => it.points[1].y.to_fixed(0))
    == ["47", "47"]
}

test "the circle of an enlarged area is round the tiny feature" {
  job = job_with([small(outside("pin", :front, 2, 0))])
  plan = plan_full_set(job)
  figures = plan.figures
  strokes = sketch_of(job, plan, figures.all[1].view).strokes

  // The circle begins at three o'clock, where it touches the right edge of the upper third.
  start = strokes.filter(it => it.ink == :marking)[0].points[0]
  expect (start.x.round(), start.y.round()) == (53.0, -35.0)
}

test "an area's letter isn't written inside the circle next to it" {
  job = job_with([small(outside("pin", :front, 1, 1)), small(outside("clip", :front, 2, 1))])
  plan = plan_full_set(job)
  figures = plan.figures
  labels = sketch_of(job, plan, figures.all[1].view).labels

  // The pin's circle is in the middle of the paper, and is 35 units across.
  clip_area = labels.first_where(label => label.text == "B") else panic("area B isn't marked")
  expect distance(clip_area.at, Point {}) > 17.7
}

// A circle is measured from its middle, and a section line from its nearer end.
fn distance_to(mark: Stroke, point: Point) -> F64 {
  (first, half_way) = (mark.points[0], mark.points[mark.points.size / 2])
  if mark.points.size == 2 {
    return min(distance(first, point), distance(half_way, point))
  }

  distance(Point {}.plus(first.plus(half_way), times: 0.5), point)
}

test "each label is nearest to its own circle or line, on a box of any shape" {
  // Every area of the front is enlarged, and three parallel cuts are marked on another side.
  pins = all_spots.map(it => small(outside("pin {it.column} {it.row}", :front, it.column, it.row)))
  gears = all_spots.flat_map(it => thirds.map(back => inside("gear", it.column, it.row, back)))
  var job = job_with(pins + gears + [outside("dial", each(Side.right, Side.top))])
  for axis in Axis.all { job.pair(axis).distance = each(4, 7, 10) }

  plan = plan_full_set(job)
  figures = plan.figures
  for figure in figures.all {
    sketch = sketch_of(job, plan, figure.view)
    drawn = sketch.strokes.filter(it => it.ink == :marking)
    children = figures.all.filter(it => it.parent == figure.number)
    expect drawn.size == children.size
    for at, child in children {
      for label in sketch.labels {
        if label.ink != :marking or label.text != mark_of(figures, child) { continue }
        expect drawn.min_by(mark => distance_to(mark, label.at)) == drawn[at]
      }
    }
  }
}

test "a long job's sketch doesn't have both an area 12 and a part 12" {
  pins = all_spots.map(it => small(outside("pin {it.column} {it.row}", :front, it.column, it.row)))
  job = job_with(pins + [outside("dial", :top)])
  plan = plan_full_set(job)
  figures = plan.figures
  expect figures.all.size == 12
  expect sketch_of(job, plan, figures.all[1].view).labels.count(it => it.text == "12") == 1
}

// What an enlarged view's caption calls its area.
fn area_in(words: Str) -> Text {
  rest = words.cut_text(" of area ").1 else panic("the caption names no area")
  rest.cut(' ').0
}

fn expect_areas_to_be_told_apart(job: Job) {
  plan = plan_full_set(job)
  var taken = Set.of(job.features.all.map(it => "{it.numeral}"))
  for figure in plan.figures.all {
    if figure.view is :cutaway(_) { taken.add("{figure.number}") }
  }

  for parent in plan.figures.all {
    areas = plan.figures.all
      .filter(it => it.view is :enlarged(_, _) and it.parent == parent.number)
      .map(it => area_in(caption(job, plan, it)))
    found = marks(sketch_of(job, plan, parent.view))
    for area in areas {
      expect found.count(text => text == area) == 1
      expect not taken.has(area)
      taken.add(area)
    }
  }
}

test "the name of an area in its caption is on its parent, and means nothing else" (
  answers: Answers,
) {
  expect_areas_to_be_told_apart(answers.job())
}

test "with every place enlarged, each area's name is on its parent, and means nothing else" {
  expect_areas_to_be_told_apart(job_with(tiny_everywhere()))
}
