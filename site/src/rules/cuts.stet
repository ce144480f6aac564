// Chooses where to cut the object open, so that every hidden feature is exposed.
import ./box { Axis, Plane, Side, Third }
import ./features { Feature }
import ./meanings { expose_everything }

part lemmas/cuts

// A cut through the middle tells the most, so those come first and win a tie.
const levels: List<Third> = [1, 0, 2]
const planes: List<Plane> = levels.flat_map(level => Axis.all.map(axis => Plane { axis, level }))

pub fn exposes(plane: Plane, feature: Feature) -> Bool {
  feature.place is :inside(cell) and plane.passes_through(cell)
}

fn exposes_all(cuts: [Plane], features: [Feature]) -> Bool {
  claim result == expose_everything(cuts, features)

  features.all(feature => not feature.is_hidden() or cuts.any(plane => exposes(plane, feature)))
}

// Returns the fewest cuts that will do. Among those, it takes the ones that lead to the fewest
// other figures, given the sides that are `drawn` anyway.
pub fn choose_cuts(features: [Feature], drawn: [Side]) -> List<Plane> {
  claim every feature in features {
    if feature.is_hidden() {
      any plane in result { exposes(plane, feature) }
    }
  }

  claim every other: List<Plane> {
    if expose_everything(other, features) { result.size <= other.size }
  }

  proof small_sets_come_first()

  // Three parallel slices pass through every cell, so there's never a need for more.
  var best: List<Plane> = [
    Plane { axis: :depth, level: 0 },
    Plane { axis: :depth, level: 1 },
    Plane { axis: :depth, level: 2 },
  ]
  for at, cuts in candidates {
    invariant best.size <= 3 and expose_everything(best, features)
    invariant every tried in candidates[..at] {
      if expose_everything(tried, features) { best.size <= tried.size }
    }

    if cuts.size > best.size { break }
    if exposes_all(cuts, features) and cost(cuts, features, drawn) < cost(best, features, drawn) {
      best = cuts
    }
  }

  prove every other: List<Plane> {
    if expose_everything(other, features) { best.size <= other.size }
  } by {
    small_sets_are_tried(other, features)
  }

  best
}

// The order of a list matters, since a moving part is redrawn from the first cut that exposes it.
const candidates: List<List<Plane>> = [0, 1, 2, 3].flat_map(size => arrangements(size))

fn arrangements(size: Int) -> List<List<Plane>> {
  if size == 0 { return [List<Plane>()] }
  arrangements(size - 1)
    .flat_map(start => planes.filter(plane => not start.has(plane)).map(plane => start + [plane]))
}

fn cost(cuts: [Plane], features: [Feature], drawn: [Side]) -> (Int, Int) {
  redrawn = cuts.count(
    plane => features.any(feature => feature.moves() and first_cut(cuts, feature) == plane)
  )
  (cuts.size, redrawn + marking_sides(cuts, drawn).size)
}

pub fn first_cut(cuts: [Plane], feature: Feature) -> Plane? {
  cuts.first_where(plane => exposes(plane, feature))
}

// The sides that have to be added to those that are `drawn`, so that each cut can be marked on one.
pub fn marking_sides(cuts: [Plane], drawn: [Side]) -> List<Side> {
  claim every plane in cuts {
    drawn.any(side => plane.crosses(side)) or result.any(side => plane.crosses(side))
  }

  // Each of them is the only place for some cut's line.
  claim every side in result {
    side == side.axis.near() and any plane in cuts {
      plane.crosses(side) and every other: Side {
        if (drawn.has(other) or result.has(other)) and plane.crosses(other) { other == side }
      }
    }
  }

  unmarked = cuts.filter(plane => not drawn.any(side => plane.crosses(side)))
  if unmarked.is_empty() { return [] }

  for axis in Axis.all {
    if unmarked.all(plane => plane.crosses(axis.near())) { return [axis.near()] }
  }

  [:front, :top]
}
