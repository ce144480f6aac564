// Why a choice that meets the needs is enough for the lean set.
part of outsides

spec fn are_the_needs(job: Job, full: FigureList, needs: Needs) -> Bool {
  (every side: Side { needs.allowed.has(side) == full.has(:outside(side)) })
    and (every side: Side {
      needs.required.has(side) == (job.requested.has(side) or is_false_twin(job, side))
    })
    and (every side: Side {
      needs.unfaced.has(side) == (not is_plain(job, side) and not faces(full.all[0].view, side))
    })
    and every view: View { needs.children.has(view) == has_to_stay(job, full, view) }
}

proof fn meets_the_needs(
  job: Job,
  full: FigureList,
  needs: Needs,
  choice: Outsides,
  sides: [Side],
) {
  require full.all.size >= 1 and are_the_needs(job, full, needs)
  require every side: Side { sides.has(side) == choice.keeps(side) }

  claim needs.are_met_by(choice) == suffice_for_lean_set(job, full, sides, choice.has_second)

  prove every view: View { has_a_side(view, choice) == has_its_side(view, sides) }
}

// The full set's own sides are enough, so there's always a choice.
proof fn parents_are_drawn(full: FigureList) {
  claim every view: View {
    if full.has(view) { has_its_side(view, sides_of(full)) }
  }
}
