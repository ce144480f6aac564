// The things that the drawings have to show.
import json { Json }
import ./box { Place, Side }

pub table Shape | label: Str {
  round         | "Round"
  square        | "Square"
  wide          | "Wide"
  tall          | "Tall"
  grille        | "Grille"
}

// `moved` finishes a caption, as in "with the lid open".
pub table Motion | label: Str    | moved: Str {
  opens          | "Swings open" | "open"
  slides         | "Slides out"  | "slid out"
  turns          | "Turns"       | "turned"
  presses        | "Presses in"  | "pressed"
  detaches       | "Comes off"   | "removed"
}

// `numeral` is the reference numeral that labels it in every figure. `is_separate` asks for a
// figure of it moved, even in the lean set.
pub data Feature {
  key numeral: Int = 0,
  name: Text,
  place: Place,
  shape: Shape = :round,
  is_small: Bool = false,
  motion: Motion? = none,
  is_separate: Bool = false,
}

pub fn Feature.moves(self) -> Bool { @motion is not none }

// A tick lasts for as long as the part goes on moving.
pub fn Feature.with_motion(self, motion: Motion?) -> Feature {
  Feature { ..self, motion, is_separate: @is_separate and @moves() and motion is not none }
}

pub fn Feature.is_hidden(self) -> Bool { @place is :inside(_) }

// By custom the whole object is 10, and its parts take the even numbers after that.
pub const object_numeral = 10

pub type Features { pub readonly all: List<Feature> = [] }
  // No two features share a numeral.
  // allow(slow-guard): Features are entered by hand, so there are dozens of them at most.
  claim every later in 0..@all.size {
    every earlier in 0..later { @all[earlier].numeral < @all[later].numeral }
  }

pub Shape is Json
pub Motion is Json
pub Feature is Json
pub Features is Json

pub fn Features.new() -> Features { Features {} }

// Numbers the features in the order that they're given.
pub fn Features.of(features: [Feature]) -> Features {
  var numbered = Features()
  for feature in features { numbered.add(feature) }
  numbered
}

// Adds the feature under the next numeral. A file can hold one so high that there's no next, and
// then this takes the lowest that's free.
pub fn Features.add(edit self, feature: Feature) {
  // It's added as it was described, and the others stay as they were.
  claim any at in 0..@all.size {
    @all[at] == Feature { ..feature, numeral: @all[at].numeral } and @all.without(at) == old @all
  }

  claim never panics

  var at = @all.size
  if numeral_before(@all, at) > Int.max_value() - 2 { at = first_gap(@all) }
  @all.insert(at, Feature { ..feature, numeral: numeral_before(@all, at) + 2 })
}

fn numeral_before(features: [Feature], at: Int) -> Int {
  if at == 0 { object_numeral } else { features[at - 1].numeral }
}

fn first_gap(features: [Feature]) -> Size {
  for at, feature in features {
    invariant numeral_before(features, at) <= object_numeral + 2 * at

    if feature.numeral > numeral_before(features, at) + 2 { return at }
  }

  features.size
}

// Replaces the feature that has the same numeral, if it's still there.
pub fn Features.update(edit self, feature: Feature) {
  claim @all
    == (old @all).map(other => if other.numeral == feature.numeral { feature } else { other })

  at = @all.find_where(other => other.numeral == feature.numeral) else return
  @all[at] = feature
}

pub fn Features.remove(edit self, numeral: Int) {
  claim every feature: Feature {
    @all.has(feature) == (feature.numeral != numeral and old @all.has(feature))
  }

  at = @all.find_where(feature => feature.numeral == numeral) else return
  _ = @all.remove(at)
}

pub fn Features.on(self, side: Side) -> List<Feature> {
  @all.filter(feature => feature.place.is_on(side))
}

pub fn Features.at(self, place: Place) -> List<Feature> {
  @all.filter(feature => feature.place == place)
}
