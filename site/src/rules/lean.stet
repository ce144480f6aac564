// Trims the full set of figures to a lean one, in which perspectives stand for sides, and broken
// lines for moved views. The rules of the lean set are the claims on `plan_both_sets`.
import ./box { Corner, Plane, Side }
import ./features { Feature }
import ./figures { Figure, FigureList, Surface, View }
import ./job { Job }
import ./meanings {
  faces, has_its_side, has_lean_perspectives, has_second_perspective, has_to_stay, is_drawn_moved,
  is_false_twin, is_home_of, is_part_of, is_plain, is_ticked, is_too_crowded, is_visible,
  must_carry_a_line, outside_count, sides_of, stands_for, suffice_for_lean_set,
}
import ./outsides { Outsides, choose_outsides }
import ./plan { Omission, Plan, plan_full_set }
import ./quote { Rates, cents_for }

part lemmas/lean

pub data Plans { full: Plan, lean: Plan }

pub fn plan_both_sets(job: Job) -> Plans {
  claim result.full == plan_full_set(job)

  // Every feature is still visible in at least one figure.
  claim every feature in job.features.all {
    any figure in result.lean.figures.all { is_visible(feature, figure.view) }
  }

  // Each part that the full set draws moved is drawn moved, or in broken lines where it's visible.
  claim every feature in job.features.all {
    if feature.motion is not none and is_drawn_moved(result.full.figures, feature) {
      is_drawn_moved(result.lean.figures, feature) or any figure in result.lean.figures.all {
        is_visible(feature, figure.view)
          and result.lean.in_broken_lines(job.features.all, figure.view).has(feature)
      }
    }
  }

  // It has just the full set's cuts and enlarged views, and the moved views that are crowded or
  // ticked. The other moved views, and no more, are listed as dropped.
  claim every view: View {
    if view is not :perspective(_) | :outside(_) {
      result.lean.figures.has(view) == has_to_stay(job, result.full.figures, view)
    }
  }

  claim every surface: Surface {
    result.lean.dropped_moves.has(surface)
      == (result.full.figures.has(:moved(surface)) and not result.lean.figures.has(:moved(surface)))
  }

  // FIG. 1 is the same, and any other perspective is FIG. 2, which faces the other three sides.
  claim has_lean_perspectives(result.lean.figures, result.full.figures.all[0].view)

  // Its outside figures are enough, and no fewer would be.
  claim suffice_for_lean_set(
    job,
    result.full.figures,
    sides_of(result.lean.figures),
    has_second_perspective(result.lean.figures),
  )

  claim every sides: List<Side> {
    every has_second: Bool {
      if suffice_for_lean_set(job, result.full.figures, sides, has_second) {
        outside_count(result.lean.figures.all) <= 1 + sides.size + Int(has_second)
      }
    }
  }

  // Each side is either drawn or excused, as in the full set or because a perspective faces it.
  claim every side: Side {
    result.lean.figures.has(:outside(side)) != result.lean.omissions.any(it => it.side == side)
  }

  claim every omission in result.lean.omissions {
    if result.full.figures.has(:outside(omission.side)) {
      omission.excuse == :faced
        and any figure in result.lean.figures.all { faces(figure.view, omission.side) }
    } else {
      result.full.omissions.has(omission)
    }
  }

  // It never has more figures, or costs more at any rates.
  claim result.lean.figures.all.size <= result.full.figures.all.size
  claim every rates: Rates {
    result.lean.figures.all.sum(figure => cents_for(figure.view, rates))
      <= result.full.figures.all.sum(figure => cents_for(figure.view, rates))
  }

  claim never panics
  claim terminates

  full = plan_full_set(job)
  children = views_that_stay(job, full.figures)
  :perspective(corner) = full.figures.all[0].view else panic("FIG. 1 is a perspective")
  outsides = choose_outsides(job, full.figures, corner, children)
  lean = Plan {
    ..full,
    figures: lean_figures(full.figures, corner, outsides, children),
    omissions: omissions_of(full.omissions, outsides),
    is_lean: true,
    dropped_moves: moves_dropped(full.figures, children),
  }

  proof shows_as_much(job, full.figures, lean)
  proof costs_no_more(full.figures, lean.figures)
  Plans { full, lean }
}

// The cutaway, moved and enlarged views of the lean set.
fn views_that_stay(job: Job, full: FigureList) -> List<View> {
  proved require omissions_have_partners(job, full)

  claim every view: View { result.has(view) == has_to_stay(job, full, view) }

  views = full.all.map(figure => figure.view)
  prove every view: View { views.has(view) == full.has(view) }
  views.filter(view => stays(job, full, view))
}

fn stays(job: Job, full: FigureList, view: View) -> Bool {
  proved require omissions_have_partners(job, full)

  claim if full.has(view) { result == has_to_stay(job, full, view) }

  match view {
    :perspective(_) | :outside(_) => false
    :cutaway(_) | :enlarged(_, _) => true
    :moved(surface) => is_crowded(job.features.all, surface) or has_tick(job, full, surface)
  }
}

pub fn is_crowded(features: [Feature], surface: Surface) -> Bool {
  claim result == is_too_crowded(features, surface)

  moving = features.filter(feature => feature.moves() and surface.has(feature))
  moving.size > 3
    or moving.any(part => features.count(other => other.moves() and other.place == part.place) > 1)
}

// A side that has features is only left out of the full set as a twin, whose partners are opposite.
fn has_tick(job: Job, full: FigureList, surface: Surface) -> Bool {
  proved require omissions_have_partners(job, full)

  claim if full.has(surface.view()) { result == is_ticked(job, full, surface) }

  job.features.all.any(part => {
    if not part.is_separate or not part.moves() { return false }
    if part.place is :outside(side, _) and not full.has(:outside(side)) {
      surface == :side(side.opposite())
    } else {
      surface.has(part)
    }
  })
}

fn lean_figures(
  full: FigureList,
  corner: Corner,
  outsides: Outsides,
  children: [View],
) -> FigureList {
  proved require every view in children {
    view is not :perspective(_) | :outside(_)
      and full.has(view)
      and has_its_side(view, outsides.kept())
  }

  proved require every plane: Plane {
    if full.has(:cutaway(plane)) { children.has(:cutaway(plane)) }
  }

  claim has_lean_perspectives(result, :perspective(corner))
  claim has_second_perspective(result) == outsides.has_second
  claim sides_of(result) == outsides.kept()
  claim every view: View {
    if view is not :perspective(_) | :outside(_) { result.has(view) == children.has(view) }
  }

  claim outside_count(result.all) <= 1 + outsides.count()
  claim has_no_more_children(result.all, full.all)

  var figures = outside_figures(corner, outsides)
  add_children(edit figures, full, children)
  figures
}

fn outside_figures(corner: Corner, outsides: Outsides) -> FigureList {
  claim has_lean_perspectives(result, :perspective(corner))
  claim has_second_perspective(result) == outsides.has_second
  claim every side: Side { result.has(:outside(side)) == outsides.keeps(side) }
  claim every figure in result.all { figure.view is :perspective(_) | :outside(_) }
  claim result.all.size <= 1 + outsides.count()

  var figures = FigureList()
  figures.add(:perspective(corner))
  if outsides.has_second { figures.add(:perspective(corner.opposite())) }
  sides = outsides.kept()
  for at, side in sides {
    invariant figures.all.size <= 1 + Int(outsides.has_second) + at
    invariant has_lean_perspectives(figures, :perspective(corner))

    figures.add(:outside(side))
  }

  figures
}

// Adds them in the full set's order.
fn add_children(edit figures: FigureList, full: FigureList, children: [View]) {
  proved require every figure in figures.all { figure.view is :perspective(_) | :outside(_) }
  proved require every view in children {
    view is not :perspective(_) | :outside(_)
      and full.has(view)
      and has_its_side(view, sides_of(figures))
  }

  proved require every plane: Plane {
    if full.has(:cutaway(plane)) { children.has(:cutaway(plane)) }
  }

  claim every view: View {
    figures.has(view) == (children.has(view) or old figures.has(view))
  }

  claim figures.all.size >= old figures.all.size
  claim every i, figure in figures.all {
    if i < old figures.all.size {
      figure == (old figures).all[i]
    } else {
      figure.view is not :perspective(_)
    }
  }

  claim outside_count(figures.all) <= old figures.all.size
  claim has_no_more_children(figures.all, full.all)

  for at, figure in full.all {
    invariant every view: View {
      figures.has(view)
        == (old figures.has(view)
          or (children.has(view) and full.all[..at].any(it => it.view == view)))
    }

    invariant has_no_more_children(figures.all, full.all[..at])

    if children.has(figure.view) { figures.add(figure.view) }
  }
}

fn omissions_of(full: [Omission], outsides: Outsides) -> List<Omission> {
  claim every side: Side { result.any(it => it.side == side) != outsides.keeps(side) }
  claim every omission in result {
    if full.any(it => it.side == omission.side) {
      full.has(omission)
    } else {
      omission.excuse == :faced
    }
  }

  Side.all.filter(side => not outsides.keeps(side)).map(side => {
    full.first_where(it => it.side == side) else Omission { side, excuse: :faced }
  })
}

fn moves_dropped(full: FigureList, children: [View]) -> List<Surface> {
  claim every surface: Surface {
    result.has(surface) == (full.has(:moved(surface)) and not children.has(:moved(surface)))
  }

  full.all.filter_map(figure => {
    :moved(surface) = figure.view else return none
    if children.has(figure.view) { none } else { surface }
  })
}
