// Why `add_moved` and `add_enlarged` may pass over a feature that's on no surface that's drawn: its
// partner is on one, and stands in for it.
part of plan

spec fn has_stand_in(job: Job, figures: FigureList, feature: Feature) -> Bool {
  any other in job.features.all {
    stands_for(job, figures, other, feature)
      and is_seen_square_on(figures, other)
      and (other.motion, other.is_small) == (feature.motion, feature.is_small)
  }
}

proof fn finds_a_stand_in(job: Job, figures: FigureList, feature: Feature) {
  require job.features.all.has(feature)
  require match feature.place {
    :outside(side, _) => figures.has(:outside(side))
      or (is_true_twin(job, side) and figures.has(:outside(opposite_of(side))))
    :inside(_) => is_seen_square_on(figures, feature)
  }

  claim has_stand_in(job, figures, feature)
}
