import ./box { Cell }
import ./helpers { inside, job_with, outside, turning }
import ./job { Job }
import ./plan { plan_full_set }

expect choose_cuts([outside("dial", :front)], [:front]) == []

test "parts at the same height share one level cut" {
  parts = [inside("cell", 0, 2, 0), inside("board", 1, 2, 2), inside("weight", 2, 2, 1)]
  expect choose_cuts(parts, [:front]) == [Plane { axis: :height, level: 2 }]
}

test "a cut is preferred if it can be marked on a side that's already drawn" {
  motor = [inside("motor", 1, 1, 1)]
  expect choose_cuts(motor, [:top]) == [Plane { axis: :depth, level: 1 }]
  expect choose_cuts(motor, [:front]) == [Plane { axis: :width, level: 1 }]
}

test "moving parts are kept in one cut where that costs nothing" {
  parts = [
    turning(inside("cam", 0, 0, 1)), turning(inside("gear", 1, 0, 0)), inside("pin", 2, 2, 1),
  ]
  cuts = choose_cuts(parts, [:front, :top])
  expect cuts == [Plane { axis: :height, level: 0 }, Plane { axis: :depth, level: 1 }]
}

test "one added side marks two cuts if it can" {
  cuts = [Plane { axis: :depth, level: 0 }, Plane { axis: :width, level: 0 }]
  expect marking_sides(cuts, []) == [:top]
  expect marking_sides(cuts, [:rear]) == [:right]
  expect marking_sides(cuts, [:bottom]) == []
}

// Each part is a cell, and whether what's there moves.
fn hidden_features(parts: [(Cell, Bool)]) -> List<Feature> {
  parts.map(((cell, moves)) => Feature {
    name: "part",
    place: :inside(cell),
    motion: if moves { :turns } else { none },
  })
}

// Whether a set of planes, with a bit for each, passes through all of these parts.
fn reaches(bits: Int, parts: [(Cell, Bool)]) -> Bool {
  parts.all(
    ((cell, _)) => [cell.across, 3 + cell.down, 6 + cell.back].any(bit => has_bit(bits, bit))
  )
}

fn has_bit(bits: Int, bit: Int) -> Bool { (bits >> bit) % 2 == 1 }

fn size_of(bits: Int) -> Int { List.filled_by(9, bit => has_bit(bits, bit)).count(it => it) }

// Tries all 512 sets of planes.
fn fewest_cuts(parts: [(Cell, Bool)]) -> Int {
  var fewest = 9
  for bits in 0..512 {
    if reaches(bits, parts) { fewest = min(fewest, size_of(bits)) }
  }

  fewest
}

test "no smaller set of cuts exposes everything" (parts: List<(Cell, Bool)>, drawn: List<Side>) {
  expect choose_cuts(hidden_features(parts), drawn).size == fewest_cuts(parts)
}

// The fewest moved views and extra sides that go with a set of planes.
fn fewest_extras(bits: Int, parts: [(Cell, Bool)], drawn: [Side]) -> Int {
  moving = parts.filter(part => part.1)
  var moved = 9
  for redrawn in 0..512 {
    if (redrawn & bits) == redrawn and reaches(redrawn, moving) {
      moved = min(moved, size_of(redrawn))
    }
  }

  // One extra side can carry the lines of cuts across two axes, and it takes two for all three.
  axes = [Axis.width, Axis.height, Axis.depth]
  unmarked =
    [0, 1, 2].count(at => (bits >> (3 * at)) % 8 != 0 and drawn.all(side => side.axis == axes[at]))
  moved + [0, 1, 1, 2][unmarked]
}

test "no other set of as few cuts takes fewer figures" (parts: List<(Cell, Bool)>, side: Side?) {
  drawn = Side.all.filter(it => it == side)
  cuts = fewest_cuts(parts)
  var extras = 9
  for bits in 0..512 {
    if size_of(bits) == cuts and reaches(bits, parts) {
      extras = min(extras, fewest_extras(bits, parts, drawn))
    }
  }

  job = Job { ..job_with(hidden_features(parts)), requested: drawn }
  expect plan_full_set(job).figures.all.size == 1 + drawn.size + cuts + extras
}
