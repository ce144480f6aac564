import random
import ./box { Cell, Corner, Side, Spot, Third, all_spots, thirds }
import ./captions { remark }
import ./features { Feature, Features, Motion }
import ./job { Job, Pair }
import ./plan { Plan }
import ./symmetry { Likeness }

pub fn outside(name: Str, side: Side, column: Third = 1, row: Third = 1) -> Feature {
  Feature { name, place: :outside(side, Spot { column, row }) }
}

pub fn inside(name: Str, across: Third, down: Third, back: Third) -> Feature {
  Feature { name, place: :inside(Cell { across, down, back }) }
}

pub fn small(feature: Feature) -> Feature { Feature { ..feature, is_small: true } }

pub fn turning(feature: Feature) -> Feature { Feature { ..feature, motion: :turns } }

pub fn moving(feature: Feature, motion: Motion) -> Feature { Feature { ..feature, motion } }

pub fn ticked(feature: Feature) -> Feature { Feature { ..feature, is_separate: true } }

// A tiny part in each of the 27 places inside, and then in the 54 outside. No two are alike.
pub fn tiny_everywhere() -> List<Feature> {
  hidden = all_spots.flat_map(it => thirds.map(back => inside("", it.column, it.row, back)))
  seen = Side.all.flat_map(side => all_spots.map(it => outside("", side, it.column, it.row)))
  parts = hidden + seen
  List.filled_by(parts.size, at => Feature { ..parts[at], name: "pin {at}", is_small: true })
}

// What can stand between two words when they're typed, or pasted from a document.
pub const gaps: List<Text> = [
  " ",
  "  ",
  "\t",
  "\u{b}",
  "\u{c}",
  "\u{85}",
  "\u{a0}",
  "\u{2028}",
  "\u{2029}",
  "\u{3000}",
]

pub fn job_with(features: [Feature]) -> Job {
  Job { title: "gadget", features: Features.of(features) }
}

// A bare box whose lean set is two perspectives.
pub fn button_box() -> Job {
  buttons = [Side.right, Side.left].map(side => moving(outside("button", side), :presses))
  battery = moving(outside("battery", :bottom), :detaches)
  features = Features.of([outside("dial", :front)] + buttons + [battery])
  Job { ..Job(), features, width: Pair { likeness: :mirrored } }
}

// What a generated job is made from. Features would seldom match by chance, so each one says
// whether it's to be left without a partner.
pub data Answers {
  features: List<(Feature, Bool)>,
  depth: Pair,
  width: Pair,
  height: Pair,
  requested: Side?,
  corner: Corner? = none,
}

pub fn Answers.job(self) -> Job {
  var job = Job { ..job_with([]), depth: @depth, width: @width, height: @height, corner: @corner }
  if @requested is some(side) { job.requested.push(side) }
  for (feature, is_alone) in @features {
    job.features.add(feature)
    :outside(side, _) = feature.place else continue
    if not is_alone and job.pair(side.axis).likeness is some(likeness) {
      symmetry.give_partner(edit job.features, feature, likeness)
    }
  }

  job
}

// None of these is part of another, or of a caption's own words.
const part_names: List<Text> = ["knob", "screw", "latch", "gear", "écrou"]

// The same job, with names that the form would accept, and that often repeat.
pub fn Answers.named_job(self) -> Job {
  features = @features.map(((feature, is_alone)) => {
    name = part_names[feature.name.size % part_names.size]
    (Feature { ..feature, name }, is_alone)
  })

  Answers { ..self, features }.job()
}

// Half of all generated features are tiny and half are ticked, so few sides could be dropped. These
// jobs have fewer of each, and more that moves or is hidden.
pub fn loose_job(seed: u32) -> Job {
  var rng = random.new(seed)
  pairs = List.filled_by(3, _ => Pair {
    distance: 4 + rng.below(7),
    likeness: [none, none, some(Likeness.mirrored), some(Likeness.identical)][rng.below(4)],
  })

  features = List.filled_by(rng.below(13), _ => {
    name = part_names[rng.below(part_names.size)]
    (column, row) = (thirds[rng.below(3)], thirds[rng.below(3)])
    placed = if rng.below(3) == 0 {
      inside(name, column, row, thirds[rng.below(3)])
    } else {
      outside(name, Side.all[rng.below(6)], column, row)
    }

    motion = Motion.all.get(rng.below(9))
    (Feature { ..placed, motion, is_small: rng.below(8) == 0 }, rng.below(10) == 0)
  })

  requested = Side.all.get(rng.below(20))
  var job =
    Answers { features, depth: pairs[0], width: pairs[1], height: pairs[2], requested }.job()
  for feature in copy job.features.all {
    if feature.moves() and rng.below(10) == 0 { job.features.update(ticked(feature)) }
  }

  job.corner = Corner.all.get(rng.below(16))
  job
}

pub fn remarks_of(job: Job, plan: Plan) -> List<Text> {
  plan.figures.all.filter_map(figure => remark(job, plan, figure))
}
