// Decides which of the six sides need a figure of their own, and why.
import ./box { Side }
import ./job { Job }
import ./meanings {
  is_behind_chosen_corner, is_false_twin, is_plain, is_true_twin, said_of, sides_match,
}
import ./symmetry { Likeness }

// Why the full set has to draw a side. An unfaced twin matches its opposite, but the corner that's
// chosen for FIG. 1 looks away from its features.
pub type Need = disputed | requested | has_features | unfaced_twin

// Why a side is left out. A twin is like its opposite side, and only the lean set leaves out a side
// because it's faced by a perspective.
pub type Excuse = plain | twin(Likeness) | faced

// A side that's excused may still be drawn, if a section line has nowhere else to go.
pub type Verdict = needed(Need) | excused(Excuse)

// Whether the full set may leave a side out for this reason.
pub spec fn is_fair(job: Job, side: Side, excuse: Excuse) -> Bool {
  match excuse {
    :plain => is_plain(job, side)
    :twin(likeness) =>
      said_of(job, side) == likeness and sides_match(job.features.all, side, likeness)
    :faced => false
  }
}

pub fn verdict_on(job: Job, side: Side) -> Verdict {
  claim if result is :excused(excuse) { is_fair(job, side, excuse) }
  claim if result is :excused(:twin(_)) {
    side == side.axis.far() and has_features(job, side.opposite())
  }

  claim (result is :excused(_))
    == (not job.requested.has(side)
      and not is_false_twin(job, side)
      and (is_plain(job, side)
        or (side == side.axis.far()
          and is_true_twin(job, side)
          and not is_behind_chosen_corner(job, side))))

  // The two needs that get a remark are given just when it would be true.
  claim (result == :needed(:disputed)) == is_false_twin(job, side)
  claim (result == :needed(:unfaced_twin))
    == (not job.requested.has(side)
      and not is_plain(job, side)
      and side == side.axis.far()
      and is_true_twin(job, side)
      and is_behind_chosen_corner(job, side))

  if is_disputed(job, side) { return :needed(:disputed) }
  if job.requested.has(side) { return :needed(:requested) }
  if not has_features(job, side) { return :excused(:plain) }
  likeness = job.pair(side.axis).likeness else return :needed(:has_features)
  if side == side.axis.near() { return :needed(:has_features) }

  // A twin that's left out has its features in FIG. 1 alone. Automatic turns to face it.
  if job.corner is some(corner) and not corner.faces(side) { return :needed(:unfaced_twin) }
  :excused(:twin(likeness))
}

pub fn has_features(job: Job, side: Side) -> Bool {
  claim result == not is_plain(job, side)

  job.features.all.any(feature => feature.place.is_on(side))
}

// Whether a side is said to match its opposite, though their features say otherwise. One of those
// answers is wrong, so both sides are drawn, even if one of them is bare.
pub fn is_disputed(job: Job, side: Side) -> Bool {
  claim result == is_false_twin(job, side)

  likeness = job.pair(side.axis).likeness else return false
  not symmetry.unmatched(job.features.all, side.axis, likeness).is_empty()
}
