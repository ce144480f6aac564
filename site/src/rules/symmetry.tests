import ./box { Side, Spot }
import ./helpers { gaps, inside, outside, small, ticked, turning }

fn strays(features: [Feature], axis: Axis, likeness: Likeness) -> List<Int> {
  unmatched(Features.of(features).all, axis, likeness).map(feature => feature.numeral)
}

test "a mirror flips a wall's columns, and an identical wall keeps them" {
  flipped = [outside("vent", :right, 0, 2), outside("vent", :left, 2, 2)]
  expect strays(flipped, :width, :mirrored) == []
  expect strays(flipped, :width, :identical) == [12, 14]

  same = [outside("vent", :right, 0, 2), outside("vent", :left, 0, 2)]
  expect strays(same, :width, :mirrored) == [12, 14]
  expect strays(same, :width, :identical) == []
}

test "a mirror flips the rows of the top and the bottom" {
  pegs = [outside("peg", :top, 0, 0), outside("peg", :bottom, 0, 2)]
  expect strays(pegs, :height, :mirrored) == []
}

test "partners agree in name, shape, size and motion" {
  (right, left) = (outside("écrou", :right), outside("Écrou", :left))
  expect strays([right, left], :width, :mirrored) == []
  for other in [
    outside("bolt", :left),
    Feature { ..left, shape: :tall },
    small(left),
    turning(left),
  ] {
    expect strays([right, other], :width, :mirrored) == [12, 14]
  }
}

test "partners' names need the same words, however they're spaced" {
  (gap, right) = (each(gaps), outside("strap lug", :right))
  expect strays([right, outside("strap{gap}lug", :left)], :width, :mirrored) == []
  for other in ["straplug", "lug{gap}strap", "strap{gap}lug{gap}2"] {
    expect strays([right, outside(other, :left)], :width, :mirrored) == [12, 14]
  }
}

test "one screw isn't the partner of two" {
  screws = [outside("screw", :right), outside("screw", :left), outside("screw", :left)]
  expect strays(screws, :width, :mirrored) == [14, 16]
}

test "features on other sides and inside need no partners" {
  expect strays([outside("dial", :front), inside("motor", 0, 1, 1)], :width, :mirrored) == []
}

test "a near miss is corrected in place, and asking twice adds nothing" {
  var features = Features.of([turning(outside("knob", :right, 0, 0)), outside("knob", :left, 1, 1)])
  knob = copy features.all[0]
  for _ in 0..2 { give_partner(edit features, knob, :mirrored) }
  expect features.all == [knob, Feature { ..turning(outside("knob", :left, 2, 0)), numeral: 14 }]
}

test "a tick neither parts two partners, nor is copied to one" {
  (right, left) = (turning(outside("knob", :right)), turning(outside("knob", :left)))
  expect strays([ticked(right), left], :width, :mirrored) == []

  var features = Features.of([ticked(right)] + each(List<Feature>(), [small(left)]))
  give_partner(edit features, copy features.all[0], :mirrored)
  expect features.all.map(it => it.is_separate) == [true, false]
}

test "a near miss keeps its own tick, unless it's made to stay put" {
  right = each(outside("knob", :right), turning(outside("knob", :right)))
  var features = Features.of([right, ticked(turning(outside("knob", :left, 0, 0)))])
  give_partner(edit features, copy features.all[0], :mirrored)
  expect features.all.map(it => it.is_separate) == [false, right.moves()]
}

test "giving each stray a partner ends with none" (
  drafts: List<(Bool, Bool, Bool, Bool)>,
  likeness: Likeness,
) {
  var features = Features()
  for (is_pin, is_left, is_first, is_small) in drafts {
    side = if is_left { Side.left } else { Side.right }
    feature = outside(if is_pin { "pin" } else { "nut" }, side, if is_first { 0 } else { 2 })
    features.add(Feature { ..feature, is_small })
  }

  for _ in drafts {
    stray = unmatched(features.all, :width, likeness).first() else break
    give_partner(edit features, stray, likeness)
  }

  expect unmatched(features.all, :width, likeness) == []
}
