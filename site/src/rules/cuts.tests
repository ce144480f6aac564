import ./box { Cell }
import ./helpers { inside, outside, turning }

expect choose_cuts([outside("dial", :front)], [:front]) == []

test "parts at the same height share one level cut" {
  parts = [inside("cell", 0, 2, 0), inside("board", 1, 2, 2), inside("weight", 2, 2, 1)]
  expect choose_cuts(parts, [:front]) == [Plane { axis: :height, level: 2 }]
}

test "a cut is preferred if it can be marked on a side that's already drawn" {
  motor = [inside("motor", 1, 1, 1)]
  expect choose_cuts(motor, [:top]) == [Plane { axis: :depth, level: 1 }]
  expect choose_cuts(motor, [:front]) == [Plane { axis: :width, level: 1 }]
}

test "moving parts are kept in one cut where that costs nothing" {
  parts = [
    turning(inside("cam", 0, 0, 1)), turning(inside("gear", 1, 0, 0)), inside("pin", 2, 2, 1),
  ]
  cuts = choose_cuts(parts, [:front, :top])
  expect cuts == [Plane { axis: :height, level: 0 }, Plane { axis: :depth, level: 1 }]
}

test "one added side marks two cuts if it can" {
  cuts = [Plane { axis: :depth, level: 0 }, Plane { axis: :width, level: 0 }]
  expect marking_sides(cuts, []) == [:top]
  expect marking_sides(cuts, [:rear]) == [:right]
  expect marking_sides(cuts, [:bottom]) == []
}

// Tries all 512 sets of planes, with a bit for each plane.
fn fewest_cuts(cells: [Cell]) -> Int {
  var fewest = 9
  for bits in 0..512 {
    is_cut = List.filled_by(9, bit => (bits >> bit) % 2 == 1)
    if cells.all(cell => is_cut[cell.across] or is_cut[3 + cell.down] or is_cut[6 + cell.back]) {
      fewest = min(fewest, is_cut.count(it => it))
    }
  }

  fewest
}

test "no smaller set of cuts exposes everything" (parts: List<(Cell, Bool)>, drawn: List<Side>) {
  features = parts.map(((cell, moves)) => Feature {
    name: "part",
    place: :inside(cell),
    motion: if moves { :turns } else { none },
  })

  expect choose_cuts(features, drawn).size == fewest_cuts(parts.map(part => part.0))
}
