import ./box { Place }
import ./captions { caption, remark }
import ./helpers { gaps, inside, job_with, outside, small, turning }
import ./job { Job, Pair }
import ./plan { plan_full_set }
import ./wording { listed }

// Each enlarged view's place, and its remark if it has one.
fn enlarged(job: Job) -> List<(Place, Text?)> {
  plan = plan_full_set(job)
  plan.figures.all.filter_map(figure => {
    :enlarged(_, place) = figure.view else return none
    (place, remark(job, plan, figure))
  })
}

const screws: List<Feature> = [
  small(outside("screw", :front, 0, 0)),
  small(outside("screw", :front, 2, 0)),
  small(outside("screw", :front, 0, 2)),
  small(outside("screw", :front, 2, 2)),
]

test "the view that another part needs anyway stands for all the screws" {
  job = job_with(screws + [small(outside("light", :front, 2, 2))])
  expect enlarged(job) == [(screws[3].place, some("It also stands for 12, 14 and 16."))]
  plan = plan_full_set(job)
  expect plan.figures.all[2..].map(figure => caption(job, plan, figure))
    == ["FIG. 3 is an enlarged view of area A of FIG. 2, showing the screw and the light."]
}

test "a screw with another outline keeps its own view, which has no remark" {
  var features = screws
  features[1].shape = :square
  job = job_with(features)
  expect enlarged(job)
    == [(screws[0].place, some("It also stands for 16 and 18.")), (screws[1].place, none)]
  plan = plan_full_set(job)
  expect plan.figures.all[2..].map(figure => caption(job, plan, figure)) == [
    "FIG. 3 is an enlarged view of area A of FIG. 2, showing the screw.",
    "FIG. 4 is an enlarged view of area B of FIG. 2, showing the screw.",
  ]
}

test "like parts' names can differ in case and spacing, and their sides can differ" {
  first = small(outside("set screw", :front))
  expect enlarged(job_with([first, small(outside("Set{each(gaps)}SCREW", :top))]))
    == [(first.place, some("It also stands for 14."))]
}

test "a part isn't like one with another name or motion, or one that's hidden" {
  other = each(outside("bolt", :top), turning(outside("screw", :top)), inside("screw", 1, 1, 1))
  expect enlarged(job_with([screws[0], small(other)]))
    == [(screws[0].place, none), (other.place, none)]
}

test "a screw that isn't tiny doesn't stand for one that is, though it's in an enlarged view" {
  (light, screw) = (small(outside("light", :top)), outside("screw", :top))
  expect enlarged(job_with([light, screw, screws[0]])).size == 2
}

test "a part on a side that's left out isn't in a remark, since it had no view to drop" {
  parts = [outside("pin", :right), outside("pin", :left), outside("pin", :top)].map(small)
  job = Job { ..job_with(parts), width: Pair { likeness: :mirrored } }
  expect enlarged(job) == [(parts[0].place, some("It also stands for 16."))]
}

// With so few names and places, parts are often alike, and often share a place.
type Kind = screw | pin | clip
type Site = front | corner | top | core | base
data Part { kind: Kind, site: Site, is_large: Bool }

fn Part.feature(self) -> Feature {
  name = @kind.name
  placed = match @site {
    :front => outside(name, :front)
    :corner => outside(name, :front, 0, 0)
    :top => outside(name, :top)
    :core => inside(name, 1, 1, 1)
    :base => inside(name, 0, 2, 2)
  }

  Feature { ..placed, is_small: not @is_large }
}

fn has_like(tiny: [Feature], place: Place, part: Feature) -> Bool {
  tiny.any(it => it.place == place and it.name == part.name and it.is_hidden() == part.is_hidden())
}

test "the views and their remarks are those that the rule gives, step by step" (parts: List<Part>) {
  job = job_with(parts.map(part => part.feature()))
  tiny = job.features.all.filter(it => it.is_small)
  var places = List<Place>()
  for part in tiny {
    if not places.has(part.place) { places.push(part.place) }
  }

  for place in places.reversed() {
    others = places.filter(other => other != place)
    if tiny.all(it => it.place != place or others.any(other => has_like(tiny, other, it))) {
      places = others
    }
  }

  expected = places.map(place => {
    numerals = tiny
      .filter(it => not places.has(it.place))
      .filter(it => places.first_where(other => has_like(tiny, other, it)) == place)
      .map(it => "{it.numeral}")
    said = if numerals.is_empty() { none } else { some("It also stands for {listed(numerals)}.") }
    (place, said)
  })

  expect enlarged(job) == expected
}
