// Works the lean set out again from README.md's rules, by none of the code that chooses it.
import ./box { Corner, Side }
import ./captions { remark }
import ./features { Feature }
import ./figures { Figure, View }
import ./helpers { Answers, loose_job }
import ./job { Job }
import ./lean { plan_both_sets }
import ./plan { Plan }
import ./quote { Rates, total }
import ./symmetry { partner_place, unmatched }

fn moving_parts(job: Job, view: View) -> List<Feature> {
  job.features.all.filter(part => part.motion is not none and view.shows(part))
}

fn is_too_crowded(job: Job, view: View) -> Bool {
  parts = moving_parts(job, view)
  parts.size >= 4 or Set.of(parts.map(part => part.place)).size < parts.size
}

// Each ticked part, moved to its partner's place if its side is left out.
fn ticked_parts(job: Job, full: Plan) -> List<Feature> {
  job.features.all.filter(part => part.is_separate and part.motion is not none).map(part => {
    omission = full.omissions.first_where(it => part.place.is_on(it.side)) else return part
    :twin(likeness) = omission.excuse else panic("the side has a feature")
    Feature { ..part, place: partner_place(part.place, likeness) else panic("it's outside") }
  })
}

fn is_dropped_move(job: Job, full: Plan, view: View) -> Bool {
  view is :moved(_)
    and not is_too_crowded(job, view)
    and not ticked_parts(job, full).any(part => view.shows(part))
}

fn parent_view(plan: Plan, figure: Figure) -> View {
  plan.figures.all[(figure.parent else panic("it has no parent")) - 1].view
}

// `views` has the perspectives and the sides.
fn are_enough_outsides(job: Job, full: Plan, views: [View]) -> Bool {
  for part in job.features.all {
    if not part.is_hidden() and not views.any(view => view.shows(part)) { return false }
  }

  for side in Side.all {
    is_mismatched = job.pair(side.axis).likeness is some(likeness)
      and not unmatched(job.features.all, side.axis, likeness).is_empty()
    if (job.requested.has(side) or is_mismatched) and not views.has(:outside(side)) { return false }
  }

  full.figures.all.all(figure => match figure.view {
    :cutaway(plane) => views.any(view => view is :outside(side) and side.axis != plane.axis)
    :moved(:side(_)) | :enlarged(:side(_), _) =>
      is_dropped_move(job, full, figure.view) or views.has(parent_view(full, figure))
    else => true
  })
}

// Of any two, the one that comes first has the earliest view that the other lacks.
fn selections(views: [View]) -> List<List<View>> {
  first = views.first() else return [List<View>()]
  rest = selections(views[1..])
  rest.map(others => [first] + others) + rest
}

fn expected_views(job: Job, full: Plan) -> List<View> {
  all = full.figures.all.map(figure => figure.view)
  :perspective(corner) = all[0] else panic("FIG. 1 is a perspective")
  opposite =
    Corner.all.first_where(it => Side.all.all(side => it.faces(side) != corner.faces(side)))
  second = View.perspective(opposite else panic("every corner has an opposite"))

  sides = selections(all.filter(view => view is :outside(_)))
  choices = sides.map(kept => [all[0]] + kept) + sides.map(kept => [all[0], second] + kept)
  outside = choices
      .sorted_by(views => views.size)
      .first_where(it => are_enough_outsides(job, full, it))
    else panic("the full set's own sides are enough")
  outside
    + all[1..].filter(view => view is not :outside(_) and not is_dropped_move(job, full, view))
}

fn expected_broken_lines(job: Job, full: Plan, views: [View], view: View) -> List<Feature> {
  job.features.all.filter(part => full.figures.all.any(moved => {
    if not is_dropped_move(job, full, moved.view) { return false }
    if not moving_parts(job, moved.view).has(part) { return false }
    parent = parent_view(full, moved)
    if views.has(parent) { view == parent } else { view is :perspective(_) and view.shows(part) }
  }))
}

fn expect_the_model(job: Job) {
  plans = plan_both_sets(job)
  (full, lean) = (plans.full, plans.lean)
  views = expected_views(job, full)
  expect lean.figures.all.map(figure => figure.view) == views
  for figure in lean.figures.all {
    expect lean.in_broken_lines(job.features.all, figure.view)
      == expected_broken_lines(job, full, views, figure.view)
    if figure.view is :cutaway(plane) {
      expect parent_view(lean, figure)
        == views.first_where(view => view is :outside(side) and side.axis != plane.axis)
    }

    said = remark(job, lean, figure)
    if figure.view is :moved(_) and is_too_crowded(job, figure.view) {
      expect said == "Too crowded for broken lines."
    } else if full.figures.all.first_where(it => it.view == figure.view) is some(before) {
      expect said == remark(job, full, before)
    } else {
      expect said is none
    }
  }
}

test "the lean set is the model's, with its section lines, broken lines and remarks" (
  answers: Answers,
) {
  expect_the_model(answers.job())
}

test "with Automatic, the lean set is the model's on jobs that have much to drop" {
  expect_the_model(Job { ..loose_job(u32(each(0..600))), corner: none })
}

test "from each chosen corner, the lean set is the model's" {
  expect_the_model(Job { ..loose_job(u32(each(0..75))), corner: each(Corner.all) })
}

test "the lean set is never longer or dearer" (seed: u32, rates: Rates) {
  plans = plan_both_sets(loose_job(seed))
  expect plans.lean.figures.all.size <= plans.full.figures.all.size
  expect total(plans.lean.figures, rates) <= total(plans.full.figures, rates)
}
