// Why the lean set shows as much as the full one, for no more.
part of lean

// Each feature on a side that the full set leaves out has a partner to be drawn in its place.
spec fn omissions_have_partners(job: Job, full: FigureList) -> Bool {
  every feature in job.features.all {
    any stand_in in job.features.all { stands_for(job, full, stand_in, feature) }
  }
}

proof fn shows_as_much(job: Job, full: FigureList, lean: Plan) {
  require full.all.size >= 1 and full.all[0].view is :perspective(_)
  require has_lean_perspectives(lean.figures, full.all[0].view)
  require suffice_for_lean_set(
    job,
    full,
    sides_of(lean.figures),
    has_second_perspective(lean.figures),
  )
  require every plane: Plane {
    if full.has(:cutaway(plane)) { lean.figures.has(:cutaway(plane)) }
  }

  require every surface: Surface {
    if full.has(:moved(surface)) {
      lean.figures.has(:moved(surface)) or lean.dropped_moves.has(surface)
    }
  }

  require every feature in job.features.all {
    any figure in full.all { is_visible(feature, figure.view) }
  }

  claim every feature in job.features.all {
    any figure in lean.figures.all { is_visible(feature, figure.view) }
  }

  claim every side: Side {
    is_plain(job, side)
      or any figure in lean.figures.all { is_home_of(lean.figures, figure.view, :side(side)) }
  }

  // The full set only draws a plain side for a reason that keeps it in the lean one too.
  claim every side: Side {
    if job.requested.has(side) or is_false_twin(job, side) or must_carry_a_line(full, side) {
      lean.figures.has(:outside(side))
    }
  }

  claim every feature in job.features.all {
    if feature.motion is not none and is_drawn_moved(full, feature) {
      is_shown_moving(job, lean, feature)
    }
  } by {
    shows_the_movement(job, full, lean, feature)
  }
}

spec fn is_shown_moving(job: Job, lean: Plan, feature: Feature) -> Bool {
  is_drawn_moved(lean.figures, feature) or any figure in lean.figures.all {
    is_visible(feature, figure.view)
      and lean.in_broken_lines(job.features.all, figure.view).has(feature)
  }
}

proof fn shows_the_movement(job: Job, full: FigureList, lean: Plan, feature: Feature) {
  require job.features.all.has(feature) and feature.motion is not none
  require is_drawn_moved(full, feature)
  require every surface: Surface {
    if full.has(:moved(surface)) {
      lean.figures.has(:moved(surface)) or lean.dropped_moves.has(surface)
    }
  }

  require every plane: Plane {
    if full.has(:cutaway(plane)) { lean.figures.has(:cutaway(plane)) }
  }

  require every side: Side {
    is_plain(job, side)
      or any figure in lean.figures.all { is_home_of(lean.figures, figure.view, :side(side)) }
  }

  claim is_shown_moving(job, lean, feature)

  prove every surface: Surface {
    if full.has(:moved(surface)) and is_part_of(feature, surface) {
      is_shown_moving(job, lean, feature)
    }
  } by {
    if lean.figures.home_of(surface) is some(home) {
      prove if lean.dropped_moves.has(surface) {
        lean.in_broken_lines(job.features.all, home.view).has(feature)
      }
    }
  }
}

proof fn costs_no_more(full: FigureList, lean: FigureList) {
  require full.all.size >= 1 and full.all[0].view is :perspective(_)
  require outside_count(lean.all) <= 1 + sides_of(full).size
  require has_no_more_children(lean.all, full.all)

  claim lean.all.size <= full.all.size
  claim every rates: Rates { is_no_dearer(lean.all, full.all, rates) } by {
    // It has no more figures of any kind, so the rates don't matter.
    fewer_cost_less(lean.all, full.all, rates)
  }

  counts_its_sides(full)

  // This is for the number of figures, for which any rates serve.
  fewer_cost_less(lean.all, full.all, Rates {})
}

proof fn counts_its_sides(full: FigureList) {
  require full.all.size >= 1 and full.all[0].view is :perspective(_)

  claim outside_count(full.all) >= 1 + sides_of(full).size

  counts_each_side(full.all)
}

proof fn counts_each_side(figures: [Figure]) {
  claim outside_count(figures)
    >= Int(figures.any(it => it.view is :perspective(_)))
      + Side.all.count(side => figures.any(it => it.view == :outside(side)))

  if figures.size > 0 { counts_each_side(figures[..figures.size - 1]) }
}

spec fn has_no_more_children(lean: [Figure], full: [Figure]) -> Bool {
  lean.count(it => it.view is :cutaway(_)) <= full.count(it => it.view is :cutaway(_))
    and lean.count(it => it.view is :moved(_)) <= full.count(it => it.view is :moved(_))
    and lean.count(it => it.view is :enlarged(_, _)) <= full.count(it => it.view is :enlarged(_, _))
}

spec fn is_no_dearer(lean: [Figure], full: [Figure], rates: Rates) -> Bool {
  lean.sum(figure => cents_for(figure.view, rates))
    <= full.sum(figure => cents_for(figure.view, rates))
}

proof fn fewer_cost_less(lean: [Figure], full: [Figure], rates: Rates) {
  require outside_count(lean) <= outside_count(full) and has_no_more_children(lean, full)

  claim lean.size <= full.size and is_no_dearer(lean, full, rates)

  adds_up_by_kind(lean, rates)
  adds_up_by_kind(full, rates)
}

proof fn adds_up_by_kind(figures: [Figure], rates: Rates) {
  spec cutaways = figures.count(it => it.view is :cutaway(_))
  spec moved = figures.count(it => it.view is :moved(_))
  spec enlarged = figures.count(it => it.view is :enlarged(_, _))
  claim figures.size == outside_count(figures) + cutaways + moved + enlarged
  claim figures.sum(figure => cents_for(figure.view, rates))
    == rates.outside.units * outside_count(figures)
      + rates.cutaway.units * cutaways
      + rates.moved.units * moved
      + rates.enlarged.units * enlarged

  if figures.size > 0 { adds_up_by_kind(figures[..figures.size - 1], rates) }
}
