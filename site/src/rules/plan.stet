// Turns a job into the full set of figures. Its rules are the claims on `plan_full_set`, together
// with those about numbers and parents that every FigureList keeps.
import ./box { Corner, Plane, Side, corner_where }
import ./cuts { choose_cuts, marking_sides }
import ./enlargements { Sharer, sharers, without_repeats }
import ./features { Feature }
import ./figures { FigureList, Surface, View }
import ./job { Job }
import ./meanings {
  cutaway_count, expose_everything, faces, has_one_perspective, is_behind_chosen_corner,
  is_called_for, has_like_enlarged, is_drawn_moved, is_indispensable, is_false_twin, is_part_of,
  is_plain, is_seen_square_on, is_true_twin, is_visible, must_carry_a_line, opposite_of, stands_for,
}
import ./sides { Excuse, Verdict, has_features, is_fair, verdict_on }

part lemmas/plan

pub data Omission { key side: Side, excuse: Excuse }

// `verdicts` has the full set's verdict on each side, in the order of `Side.all`. `dropped_moves`
// has the sides and cuts whose moved views have given way to broken lines.
pub data Plan {
  figures: FigureList,
  verdicts: List<Verdict>,
  omissions: List<Omission>,
  sharers: List<Sharer>,
  is_lean: Bool = false,
  dropped_moves: List<Surface> = [],
}

// The parts whose second positions are added to this view in broken lines.
pub fn Plan.in_broken_lines(self, features: [Feature], view: View) -> List<Feature> {
  surfaces = @dropped_moves.filter(surface => @figures.home_of(surface)?.view == view)
  features.filter(feature => feature.moves() and surfaces.any(surface => surface.has(feature)))
}

pub fn plan_full_set(job: Job) -> Plan {
  // Every feature is visible in at least one figure. A partner doesn't count as showing it.
  claim every feature in job.features.all {
    any figure in result.figures.all { is_visible(feature, figure.view) }
  }

  // Each side is either drawn or excused. A twin's features each have their own partner, which is
  // drawn.
  claim every side: Side {
    result.figures.has(:outside(side)) != result.omissions.any(it => it.side == side)
  }

  claim every omission in result.omissions { is_fair(job, omission.side, omission.excuse) }
  claim every omission in result.omissions {
    if omission.excuse is :twin(_) { result.figures.has(:outside(opposite_of(omission.side))) }
  }

  // A side is drawn if it's marked "Draw anyway", or is said to match its opposite and doesn't.
  claim every side: Side {
    if job.requested.has(side) or is_false_twin(job, side) { result.figures.has(:outside(side)) }
  }

  // Of two sides that are said to match and do, the far one is only drawn on request, or if it has
  // features that can't be seen from the chosen corner.
  claim every side in [Side.rear, Side.left, Side.bottom] {
    if is_true_twin(job, side) {
      result.figures.has(:outside(side))
        == (job.requested.has(side)
          or (is_behind_chosen_corner(job, side) and not is_plain(job, side)))
    }
  }

  // The only other reason to draw a plain side is a section line that has nowhere else to go.
  claim every side: Side {
    if is_plain(job, side) and result.figures.has(:outside(side)) {
      job.requested.has(side) or is_false_twin(job, side) or must_carry_a_line(result.figures, side)
    }
  }

  // Each moving part is drawn moved, and each tiny one is enlarged, or else a part like it is.
  claim every feature in job.features.all {
    any stand_in in job.features.all {
      stands_for(job, result.figures, stand_in, feature)
        and (feature.motion is none or is_drawn_moved(result.figures, stand_in))
        and (not feature.is_small or has_like_enlarged(job.features.all, result.figures, stand_in))
    }
  }

  // Nothing else gets a moved or an enlarged view.
  claim every view: View {
    if view is :moved(_) | :enlarged(_, _) and result.figures.has(view) {
      is_called_for(job.features.all, view)
    }
  }

  // No enlarged view could be dropped: each shows a tiny part that no other shows the like of.
  claim every view: View {
    if view is :enlarged(_, _) and result.figures.has(view) {
      is_indispensable(job.features.all, result.figures, view)
    }
  }

  // No smaller set of cuts would expose all that's hidden.
  claim every other: List<Plane> {
    if expose_everything(other, job.features.all) { cutaway_count(result.figures) <= other.size }
  }

  // FIG. 1 is a perspective, and no other figure is.
  claim has_one_perspective(result.figures)

  // It's taken from the chosen corner. With Automatic, it faces the rear, the left or the bottom
  // just if that side has features and is left out.
  claim if job.corner is some(corner) { result.figures.all[0].view == :perspective(corner) }
  claim every side in [Side.rear, Side.left, Side.bottom] {
    if job.corner is none {
      faces(result.figures.all[0].view, side)
        == (not is_plain(job, side) and not result.figures.has(:outside(side)))
    }
  }

  // Every job has a plan.
  claim never panics
  claim terminates

  verdicts = Side.all.map(side => verdict_on(job, side))
  needed = Side.all.filter(side => verdicts[Int(side)] is :needed(_))
  planes = choose_cuts(job.features.all, needed)
  marking = marking_sides(planes, needed)
  drawn = Side.all.filter(side => needed.has(side) or marking.has(side))
  prove every side: Side { needed.has(side) == (verdict_on(job, side) is :needed(_)) }
  prove every side: Side { drawn.has(side) == (needed.has(side) or marking.has(side)) }

  var figures = main_figures(job.corner else automatic_corner(job, drawn), drawn, planes)
  add_moved(edit figures, job.features.all)
  add_enlarged(edit figures, job.features.all)
  prove every side: Side { figures.has(:outside(side)) == drawn.has(side) }
  prove every plane in planes { figures.has(:cutaway(plane)) }
  prove every side in marking { must_carry_a_line(figures, side) }
  prove every feature in job.features.all { has_stand_in(job, figures, feature) } by {
    finds_a_stand_in(job, figures, feature)
  }

  Plan {
    figures,
    verdicts,
    omissions: omissions(verdicts, drawn),
    sharers: sharers(figures, job.features.all),
  }
}

// The perspective faces each twin that's left out, so that its features are on paper too. Twins are
// opposites, so there's at most one on each axis, and one corner sees them all.
fn automatic_corner(job: Job, drawn: [Side]) -> Corner {
  corner_where(
    is_unseen(job, drawn, :rear),
    is_unseen(job, drawn, :bottom),
    is_unseen(job, drawn, :left),
  )
}

fn is_unseen(job: Job, drawn: [Side], side: Side) -> Bool {
  has_features(job, side) and not drawn.has(side)
}

fn main_figures(corner: Corner, drawn: [Side], planes: [Plane]) -> FigureList {
  proved require every plane in planes {
    any side in drawn { plane.crosses(side) }
  }

  claim result.has(:perspective(corner))
  claim every side: Side { result.has(:outside(side)) == drawn.has(side) }
  claim every plane: Plane { result.has(:cutaway(plane)) == planes.has(plane) }
  claim every view: View {
    if view is :moved(_) | :enlarged(_, _) { not result.has(view) }
  }

  claim cutaway_count(result) <= planes.size
  claim has_one_perspective(result)

  var figures = FigureList()
  figures.add(:perspective(corner))
  for side in drawn { figures.add(:outside(side)) }
  for plane in planes { figures.add(:cutaway(plane)) }
  figures
}

// Parts that move in the same view share a figure.
fn add_moved(edit figures: FigureList, features: [Feature]) {
  claim every view: View {
    if view is not :moved(_) { figures.has(view) == old figures.has(view) }
  }

  claim every view: View {
    if figures.has(view) { old figures.has(view) or is_called_for(features, view) }
  }

  claim every feature in features {
    if is_seen_square_on(old figures, feature) {
      feature.motion is none or is_drawn_moved(figures, feature)
    }
  }

  claim cutaway_count(figures) == cutaway_count(old figures)
  claim if has_one_perspective(old figures) { has_one_perspective(figures) }

  for feature in features {
    invariant cutaway_count(figures) == cutaway_count(old figures)

    if feature.moves() and surface_with(figures, feature) is some(surface) {
      figures.add(:moved(surface))
    }
  }
}

// Tiny parts in the same place share a figure, and so do those that are alike.
fn add_enlarged(edit figures: FigureList, features: [Feature]) {
  proved require every view: View {
    if view is :enlarged(_, _) { not figures.has(view) }
  }

  claim every view: View {
    if view is not :enlarged(_, _) { figures.has(view) == old figures.has(view) }
  }

  claim every view: View {
    if view is :enlarged(_, _) and figures.has(view) { is_indispensable(features, figures, view) }
  }

  claim every feature in features {
    if feature.is_small and is_seen_square_on(old figures, feature) {
      has_like_enlarged(features, figures, feature)
    }
  }

  claim cutaway_count(figures) == cutaway_count(old figures)
  claim if has_one_perspective(old figures) { has_one_perspective(figures) }

  views = without_repeats(enlargements_on(figures, features), features)
  prove every view in views {
    view is :enlarged(surface, _) and figures.has(surface.view())
  }

  for at, view in views {
    invariant cutaway_count(figures) == cutaway_count(old figures)
    invariant every other: View {
      figures.has(other) == (old figures.has(other) or views[..at].has(other))
    }

    figures.add(view)
  }
}

// An enlarged view of each place that has a tiny part, unless its side is left out.
fn enlargements_on(figures: FigureList, features: [Feature]) -> List<View> {
  claim every view in result {
    view is :enlarged(surface, _) and figures.has(surface.view())
  }

  claim every feature in features {
    if feature.is_small and is_seen_square_on(figures, feature) {
      any view in result { is_visible(feature, view) }
    }
  }

  var views = List<View>()
  for feature in features {
    if feature.is_small and surface_with(figures, feature) is some(surface) {
      view = View.enlarged(surface, feature.place)
      if not views.has(view) { views.push(view) }
    }
  }

  views
}

// The first surface that's drawn with this feature on it. There's none for a feature on a twin
// that's left out, whose partner is enlarged or moved in its place.
fn surface_with(figures: FigureList, feature: Feature) -> Surface? {
  claim if result is some(surface) { figures.has(surface.view()) and is_part_of(feature, surface) }
  claim (result is not none) == is_seen_square_on(figures, feature)

  for figure in figures.all {
    if not figure.view.shows(feature) { continue }
    if figure.view is :outside(side) { return Surface.side(side) }
    if figure.view is :cutaway(plane) { return Surface.cut(plane) }
  }

  none
}

fn omissions(verdicts: [Verdict], drawn: [Side]) -> List<Omission> {
  proved require verdicts.size == Side.all.size

  claim every side: Side {
    result.any(it => it.side == side)
      == (not drawn.has(side) and verdicts[Int(side)] is :excused(_))
  }

  claim every omission in result { verdicts[Int(omission.side)] == :excused(omission.excuse) }

  Side.all.filter(side => not drawn.has(side)).filter_map(side => {
    :excused(excuse) = verdicts[Int(side)] else return none
    Omission { side, excuse }
  })
}
