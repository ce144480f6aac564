import ../rules/box { Plane }
import ../rules/helpers { Answers, inside, job_with, outside, turning }
import ../rules/plan { plan_for }
import ../rules/features { Feature }

test "each sketch labels just the features that its figure is proved to show" (answers: Answers) {
  job = answers.job()
  for figure in plan_for(job).figures.all {
    shown = job.features.all.filter(it => figure.view.shows(it)).map(it => "{it.numeral}")
    expect sketch_of(job, figure.view).labels.map(label => label.text).sorted() == shown.sorted()
  }
}

test "features that share a place don't overlap, and stay in it" {
  job = job_with(List.filled(each(1..=10), outside("pin", :front)))
  glyphs = glyphs_on(job, :side(:front))
  for i, glyph in glyphs {
    expect max(glyph.middle.x.abs(), glyph.middle.y.abs()) + glyph.radius < 8.0 / 6.0
    for other in glyphs[..i] {
      gap = glyph.middle.plus(other.middle, times: -1.0)
      expect max(gap.x.abs(), gap.y.abs()) > glyph.radius + other.radius
    }
  }
}

test "only a moving part gets phantom lines, and only in its moved figure" {
  job = job_with([turning(outside("dial", :top)), outside("lamp", :top, 0, 0)])
  expect sketch_of(job, :moved(:side(:top))).strokes.count(it => it.ink == :phantom) == 1
  expect sketch_of(job, :outside(:top)).strokes.count(it => it.ink == :phantom) == 0
}

// The middle of the only feature that the view shows, which has to be round.
fn middle_in(feature: Feature, view: View) -> (F64, F64) {
  strokes = sketch_of(job_with([feature]), view).strokes
  circle = strokes.filter(it => it.ink == :feature).flat_map(it => it.points)
  across = circle[0].plus(circle[circle.size / 2])
  ((across.x / 2.0).round(), (across.y / 2.0).round())
}

// A cube's side is 106 units square, so its thirds are 35 units apart.
test "a feature is drawn where it was put" {
  (dial, gear) = (outside("dial", :rear, 0, 2), inside("gear", 1, 0, 2))
  expect middle_in(dial, :outside(:rear)) == (-35.0, 35.0)
  expect middle_in(dial, :enlarged(:side(:rear), dial.place)) == (0.0, 0.0)
  expect middle_in(gear, :cutaway(Plane { axis: :width, level: 1 })) == (35.0, -35.0)
  expect middle_in(gear, :cutaway(Plane { axis: :height, level: 0 })) == (0.0, -35.0)
}
