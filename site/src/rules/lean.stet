// Trims the full set of figures to a lean one, in which perspectives stand for sides, and broken
// lines for moved views.
import ./box { Side }
import ./features { Feature }
import ./figures { FigureList, Surface, View }
import ./job { Job }
import ./outsides { Outsides, choose_outsides }
import ./plan { Omission, Plan, plan_for }

pub data Plans { full: Plan, lean: Plan }

pub fn plans_for(job: Job) -> Plans {
  full = plan_for(job)
  dropped_moves = full.figures.all.filter_map(figure => {
    :moved(surface) = figure.view else return none
    if stays_separate(job, full.figures, surface) { none } else { surface }
  })

  inner = full.figures.all.map(figure => figure.view).filter(view => match view {
    :perspective(_) | :outside(_) => false
    :moved(surface) => not dropped_moves.has(surface)
    :cutaway(_) | :enlarged(_, _) => true
  })

  :perspective(corner) = full.figures.all[0].view else panic("FIG. 1 is a perspective")
  outsides = choose_outsides(job, full.figures, corner, inner)
  var figures = FigureList()
  figures.add(:perspective(corner))
  if outsides.has_second { figures.add(:perspective(corner.opposite())) }
  for side in Side.all {
    if outsides.keeps(side) { figures.add(:outside(side)) }
  }

  for view in inner { figures.add(view) }

  omissions = Side.all.filter(side => not outsides.keeps(side)).map(side => {
    full.omissions.first_where(it => it.side == side) else Omission { side, excuse: :faced }
  })

  Plans {
    full,
    lean: Plan { figures, omissions, sharers: full.sharers, is_lean: true, dropped_moves },
  }
}

// Whether the moved view of this side or cut is still a figure of its own.
fn stays_separate(job: Job, full: FigureList, surface: Surface) -> Bool {
  features = job.features.all
  if is_crowded(features, surface) or has_tick(features, surface) { return true }

  // A side that has features is only left out of the full set as a twin, whose partners are here.
  :side(side) = surface else return false
  not full.has(:outside(side.opposite())) and has_tick(features, :side(side.opposite()))
}

pub fn is_crowded(features: [Feature], surface: Surface) -> Bool {
  moving = features.filter(feature => feature.moves() and surface.has(feature))
  moving.size > 3 or moving.any(part => moving.count(other => other.place == part.place) > 1)
}

fn has_tick(features: [Feature], surface: Surface) -> Bool {
  features.any(feature => feature.is_separate and feature.moves() and surface.has(feature))
}
