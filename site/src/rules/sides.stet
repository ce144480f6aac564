// Decides which of the six sides need a figure of their own.
import ./box { Side }
import ./job { Job }
import ./meanings {
  is_behind_chosen_corner, is_false_twin, is_plain, is_true_twin, said_of, sides_match,
}
import ./symmetry { Likeness }

// Why a side is left out. A twin is like its opposite side, and only the lean set leaves out a side
// because it's faced by a perspective.
pub type Excuse = plain | twin(Likeness) | faced

// Whether the full set may leave a side out for this reason.
pub spec fn is_fair(job: Job, side: Side, excuse: Excuse) -> Bool {
  match excuse {
    :plain => is_plain(job, side)
    :twin(likeness) =>
      said_of(job, side) == likeness and sides_match(job.features.all, side, likeness)
    :faced => false
  }
}

// Returns none if the side has to be drawn.
pub fn excuse_for(job: Job, side: Side) -> Excuse? {
  claim if result is some(excuse) { is_fair(job, side, excuse) }
  claim if result is some(:twin(_)) {
    side == side.axis.far() and has_features(job, side.opposite())
  }

  claim (result is not none)
    == (not job.requested.has(side)
      and not is_false_twin(job, side)
      and (is_plain(job, side)
        or (side == side.axis.far()
          and is_true_twin(job, side)
          and not is_behind_chosen_corner(job, side))))

  if job.requested.has(side) or is_disputed(job, side) { return none }
  if not has_features(job, side) { return :plain }
  if is_unfaced_twin(job, side) { return none }

  likeness = try job.pair(side.axis).likeness
  if side == side.axis.far() { :twin(likeness) } else { none }
}

// A twin that's left out has its features in FIG. 1 alone, so it can't be left out if the chosen
// corner looks away from it.
pub fn is_unfaced_twin(job: Job, side: Side) -> Bool {
  corner = job.corner else return false
  side == side.axis.far() and job.pair(side.axis).likeness is not none and not corner.faces(side)
}

pub fn has_features(job: Job, side: Side) -> Bool {
  claim result == not is_plain(job, side)

  job.features.all.any(feature => feature.place.is_on(side))
}

// Whether a side is said to match its opposite, though their features say otherwise. One of those
// answers is wrong, so both sides are drawn, even if one of them is bare.
pub fn is_disputed(job: Job, side: Side) -> Bool {
  claim result == is_false_twin(job, side)

  likeness = job.pair(side.axis).likeness else return false
  not symmetry.unmatched(job.features.all, side.axis, likeness).is_empty()
}
