// Whether two opposite sides really are as alike as someone says that they are.
import json { Json }
import ./box { Axis, Cell, Place, Side, Spot }
import ./features { Feature, Features }
import ./looks { Look, describes, look_of }
import ./meanings { face_each_other, has_own_partner, sides_match }

// Identical sides look the same to someone who faces each in turn, and mirrored ones look flipped.
pub type Likeness = mirrored | identical

pub Likeness is Json

// Where the partner of a feature in this place has to be. Nothing inside has a partner.
pub fn partner_place(place: Place, likeness: Likeness) -> Place? {
  claim every other: Place { (result == other) == face_each_other(place, other, likeness) }

  :outside(side, spot) = place else return none
  prove side.spot_of(cell_behind(side, spot)) == spot
  match likeness {
    :mirrored => Place.outside(side.opposite(), spot.mirrored(side.axis))
    :identical => Place.outside(side.opposite(), spot)
  }
}

// One of the cells that a pin through this spot passes.
spec fn cell_behind(side: Side, spot: Spot) -> Cell {
  near = if side == side.axis.near() { spot } else { spot.mirrored(side.axis) }
  match side.axis {
    :depth => Cell { across: near.column, down: near.row, back: 1 }
    :width => Cell { across: 1, down: near.row, back: near.column }
    :height => Cell { across: near.column, down: 1, back: 2 - near.row }
  }
}

fn count_alike(features: [Feature], look: Look, place: Place) -> Int {
  claim (result > 0) == any other in features { other.place == place and describes(look, other) }

  features.count(other => other.place == place and look.fits(other))
}

// Partners are counted, so that one screw can't be the partner of two.
fn is_matched(features: [Feature], feature: Feature, likeness: Likeness) -> Bool {
  claim result == has_own_partner(features, feature, likeness)

  place = partner_place(feature.place, likeness) else return false
  look = look_of(feature)
  count_alike(features, look, place) >= max(1, count_alike(features, look, feature.place))
}

// The features at either end of an axis that keep its two sides from being alike.
pub fn unmatched(features: [Feature], axis: Axis, likeness: Likeness) -> List<Feature> {
  claim every side: Side {
    if side.axis == axis { result.is_empty() == sides_match(features, side, likeness) }
  }

  features.filter(
    feature => is_across(feature, axis) and not is_matched(features, feature, likeness)
  )
}

pub fn is_across(feature: Feature, axis: Axis) -> Bool {
  feature.place is :outside(side, _) and side.axis == axis
}

// An unmatched feature of the same name on the opposite side, which was likely meant as its
// partner.
pub fn near_miss(features: [Feature], feature: Feature, likeness: Likeness) -> Feature? {
  :outside(side, _) = feature.place else return none
  wanted = partner_place(feature.place, likeness)
  look = look_of(feature)
  unmatched(features, side.axis, likeness)
    .filter(other => other.place.is_on(side.opposite()) and look.fits_name(other))
    .min_by(other => other.place != wanted)
}

// Gives a feature the partner that it lacks, by correcting a near miss or else by adding a copy.
// A tick isn't copied.
pub fn give_partner(edit features: Features, feature: Feature, likeness: Likeness) {
  place = partner_place(feature.place, likeness) else return
  if is_matched(features.all, feature, likeness) { return }

  if near_miss(features.all, feature, likeness) is some(other) {
    is_separate = other.with_motion(feature.motion).is_separate
    features.update(Feature { ..feature, place, numeral: other.numeral, is_separate })
  } else {
    features.add(Feature { ..feature, place, is_separate: false })
  }
}
