import ./box { Cell, Side, Spot, Third }
import ./features { Feature, Features }
import ./job { Job }

pub fn outside(name: Str, side: Side, column: Third = 1, row: Third = 1) -> Feature {
  Feature { name, place: :outside(side, Spot { column, row }) }
}

pub fn inside(name: Str, across: Third, down: Third, back: Third) -> Feature {
  Feature { name, place: :inside(Cell { across, down, back }) }
}

pub fn small(feature: Feature) -> Feature { Feature { ..feature, is_small: true } }

pub fn turning(feature: Feature) -> Feature { Feature { ..feature, motion: :turns } }

pub fn job_with(features: [Feature]) -> Job {
  Job { title: "gadget", features: Features.of(features) }
}
