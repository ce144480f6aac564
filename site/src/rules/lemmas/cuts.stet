// Why `choose_cuts` finds the fewest: it tries every set of up to two planes, smallest first.
part of cuts

proof fn small_sets_come_first() {
  claim every i, cuts in candidates {
    cuts.size == if i == 0 { 0 } else if i < 10 { 1 } else if i < 82 { 2 } else { 3 }
  }
}

proof fn small_sets_are_tried(cuts: [Plane], features: [Feature]) {
  claim if cuts.size < 3 and expose_everything(cuts, features) {
    any tried in candidates {
      tried.size <= cuts.size and expose_everything(tried, features)
    }
  }

  prove if cuts.is_empty() and expose_everything(cuts, features) {
    expose_everything(candidates[0], features)
  }

  if 0 < cuts.size < 3 { pair_is_tried(cuts[0], cuts[cuts.size - 1]) }
}

proof fn pair_is_tried(a: Plane, b: Plane) {
  claim candidates[index_of_pair(a, b)] == if a == b { [a] } else { [a, b] }
}

// The candidates begin with no cut, the nine single cuts, and eight pairs for each of those.
spec fn index_of_pair(a: Plane, b: Plane) -> Int {
  (i, j) = (index_of(a), index_of(b))
  if i == j { 1 + i } else { 10 + 8 * i + j - Int(j > i) }
}

spec fn index_of(plane: Plane) -> Int { 3 * [1, 0, 2][plane.level] + Int(plane.axis) }
