import unicode
import ./box { Axis, Place }
import ./helpers { Answers, inside, job_with, outside, small, turning }
import ./symmetry { partner_place }

fn views(job: Job) -> List<View> { plan_full_set(job).figures.all.map(figure => figure.view) }

test "a bare box takes one perspective" {
  expect views(Job()) == [:perspective(:front_top_right)]
  expect plan_full_set(Job()).omissions.map(it => it.excuse) == List.filled(6, Excuse.plain)
}

test "the perspective turns to face a mirrored side that's left out" {
  var job = job_with([outside("handle", :left), outside("handle", :right)])
  job.width.likeness = :mirrored
  expect views(job) == [:perspective(:front_top_left), :outside(:right)]
}

test "a side with two screws in a spot only mirrors another that has two" {
  var job = job_with([outside("screw", :left), outside("screw", :left), outside("screw", :right)])
  job.width.likeness = :mirrored
  expect views(job)[1..] == [:outside(:right), :outside(:left)]
  job.features.add(outside("screw", :right))
  expect views(job)[1..] == [:outside(:right)]
}

test "a plain side is drawn if a cut has nowhere else to be marked" {
  job = job_with([inside("motor", 1, 1, 1)])
  expect views(job)[1..] == [:outside(:right), :cutaway(Plane { axis: :depth, level: 1 })]
  expect plan_full_set(job).omissions.map(it => it.side) == [:front, :rear, :left, :top, :bottom]
}

test "details share figures where they can" {
  (pin, clip) = (outside("pin", :top, 0, 0), outside("clip", :top, 2, 2))
  job = job_with([small(pin), small(turning(clip)), small(turning(outside("cam", :top, 0, 0)))])
  top = Surface.side(:top)
  expect views(job)[2..] == [:moved(top), :enlarged(top, pin.place), :enlarged(top, clip.place)]
}

// The feature that's drawn square on for this one: itself, or its partner if its side is left out.
fn stand_in(plan: Plan, feature: Feature) -> Feature {
  for omission in plan.omissions {
    if feature.place.is_on(omission.side) and omission.excuse is :twin(likeness) {
      return Feature { ..feature, place: partner_place(feature.place, likeness) else feature.place }
    }
  }

  feature
}

fn kind_of(feature: Feature) -> Text {
  name = unicode.name_key(unicode.words(feature.name).join(" "))
  look = "{feature.shape.name} {feature.is_small} {feature.motion?.name else "still"}"
  "{feature.is_hidden()} {look} {name}"
}

test "each small part or its like is enlarged, and each moving part is drawn moved" (
  answers: Answers,
) {
  job = answers.job()
  plan = plan_full_set(job)
  for feature in job.features.all {
    showing = plan.figures.showing(stand_in(plan, feature))
    like = job.features.all.filter(other => kind_of(other) == kind_of(feature))
    showing_like = like.flat_map(other => plan.figures.showing(other))
    if feature.is_small {
      expect showing_like.any(figure => figure.view is :enlarged(_, _))
    }

    if feature.moves() { expect showing.any(figure => figure.view is :moved(_)) }
  }
}

// What someone sees who faces this side, or who looks at it in a mirror.
fn looks_of(job: Job, side: Side, is_flipped: Bool = false) -> List<Text> {
  var seen = List<Text>()
  for feature in job.features.on(side) {
    :outside(_, spot) = feature.place else continue
    var column = spot.column, row = spot.row
    if is_flipped {
      if side is :top | :bottom { row = 2 - row } else { column = 2 - column }
    }

    seen.push("{column} {row} {kind_of(feature)}")
  }

  seen.sorted()
}

fn adds_something(job: Job, side: Side) -> Bool {
  looks = looks_of(job, side)
  likeness = job.pair(side.axis).likeness else return not looks.is_empty()
  if looks != looks_of(job, side.opposite(), is_flipped: likeness == :mirrored) { return true }
  is_out_of_sight = job.corner is some(corner) and not corner.name.contains(side.name)
  not looks.is_empty() and (side is :front | :right | :top or is_out_of_sight)
}

test "no figure is padding" (answers: Answers) {
  job = answers.job()
  figures = plan_full_set(job).figures.all
  for figure in figures {
    shown = job.features.all.filter(feature => figure.view.shows(feature))
    others = figures.filter(other => other.number != figure.number).map(other => other.view)
    expect match figure.view {
      :perspective(_) => figure.number == 1
      :outside(side) => adds_something(job, side)
        or job.requested.has(side)
        or figures.any(other => other.view is :cutaway(_) and other.parent == figure.number)
      :cutaway(_) => not shown.is_empty()
      :moved(_) => shown.any(
        feature => feature.moves()
          and not others.any(view => view is :moved(_) and view.shows(feature))
      )
      :enlarged(_, _) => shown.any(
        feature => feature.is_small
          and not others.any(view => view is :enlarged(_, _) and view.shows(feature))
      )
    }
  }
}
