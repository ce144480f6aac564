import ./examples
import ./features { Feature, Features, Motion }
import ./helpers { Answers, gaps, job_with, loose_job, outside, small, tiny_everywhere }
import ./job { Pair }
import ./lean { plan_both_sets }
import ./plan { plan_full_set }
import ./sides { is_disputed }

test "the padlock's captions name each parent, moving part and twin" {
  job = examples.padlock()
  expect as_text(job, plan_full_set(job)).lines() == [
    "BRIEF DESCRIPTION OF THE DRAWINGS",
    "",
    "FIG. 1 is a rear, top and right side perspective view of the padlock.",
    "FIG. 2 is a front elevation view of the padlock, the rear being identical thereto.",
    "FIG. 3 is a top plan view of the padlock.",
    "FIG. 4 is a bottom plan view of the padlock.",
    "FIG. 5 is a sectional view taken along line 5–5 of FIG. 3, showing the locking cam, the cylinder and the spring.",
    "FIG. 6 is a view similar to FIG. 3, with the shackle open.",
    "FIG. 7 is a view similar to FIG. 5, with the locking cam turned.",
    "FIG. 8 is an enlarged view of area A of FIG. 4, showing the keyway.",
    "",
    "VIEWS LEFT OUT",
    "",
    "The rear is identical to the front, and each of its features has a partner in FIG. 2.",
    "The right side carries no features.",
    "The left side carries no features.",
  ]
}

test "a job with no title and nothing left out still reads well" {
  job = Job { ..Job(), requested: Side.all }
  text = as_text(job, plan_full_set(job))
  expect text.ends_with("FIG. 7 is a bottom plan view of the invention.\n")
}

test "after area Z come AA and AB" {
  job = job_with(tiny_everywhere()[..27] + [small(outside("lamp", :front))])
  plan = plan_full_set(job)
  expect plan.figures.all[plan.figures.all.size - 3..].map(it => caption(job, plan, it)) == [
    "FIG. 31 is an enlarged view of area Z of FIG. 5, showing the pin 25.",
    "FIG. 32 is an enlarged view of area AA of FIG. 5, showing the pin 26.",
    "FIG. 33 is an enlarged view of area AB of FIG. 2, showing the lamp.",
  ]
}

// The tests below word each caption and reason again, without the code's own phrases or helpers.
table side_words(side: Side) -> (Str, Str, Side) {
  :front  => ("front", "elevation", :rear)
  :rear   => ("rear", "elevation", :front)
  :right  => ("right side", "elevation", :left)
  :left   => ("left side", "elevation", :right)
  :top    => ("top", "plan", :bottom)
  :bottom => ("bottom", "plan", :top)
}

table moved_words(motion: Motion) -> Str {
  :opens    => "open"
  :slides   => "slid out"
  :turns    => "turned"
  :presses  => "pressed"
  :detaches => "removed"
}

fn in_a_series(phrases: [Text]) -> Text {
  distinct = Set.of(phrases)
  var series = "", remaining = distinct.size
  for phrase in distinct {
    remaining -= 1
    series += phrase + match remaining {
      0 => ""
      1 => " and "
      else => ", "
    }
  }

  series
}

fn number_of(plan: Plan, side: Side) -> Int? {
  plan.figures.all.find_where(figure => figure.view == :outside(side)).map(at => at + 1)
}

fn is_left_out_as_twin(job: Job, side: Side) -> Bool {
  number_of(plan_full_set(job), side) is none and not job.features.on(side).is_empty()
}

// The first figure that shows a side's features square on, or else at all.
fn number_showing(job: Job, plan: Plan, side: Side) -> Int {
  number_of(plan, side) else plan.figures.showing(job.features.on(side)[0])[0].number
}

fn expected_area(plan: Plan, figure: Figure) -> Text {
  alphabet = "A B C D E F G H I J K L M N O P Q R S T U V W X Y Z".split(' ').list()
  areas = ["", "A", "B", "C"].flat_map(first => alphabet.map(last => "{first}{last}"))
  enlarged = plan.figures.all.filter(it => it.view is :enlarged(_, _))
  areas[enlarged.find(figure) else panic("that isn't an enlarged view")]
}

fn expected_moves(parts: [Feature]) -> Text {
  in_a_series(parts.filter_map(part => "the {part.name} {moved_words(try part.motion)}"))
}

fn expected_description(job: Job, plan: Plan, figure: Figure) -> Text {
  shown = job.features.all.filter(feature => figure.view.shows(feature))
  parts = in_a_series(shown.map(feature => "the {feature.name}"))
  (own, from) = (figure.number, figure.parent else 0)

  match figure.view {
    :perspective(corner) => {
      depth = if corner.is_rear { "rear" } else { "front" }
      height = if corner.is_bottom { "bottom" } else { "top" }
      width = if corner.is_left { "left" } else { "right" }
      "a {depth}, {height} and {width} side perspective view of the gadget"
    }
    :outside(side) => {
      (name, kind, opposite) = side_words(side)
      start = "a {name} {kind} view of the gadget"
      if not is_left_out_as_twin(job, opposite) { return start }

      is_mirrored = job.pair(side.axis).likeness == :mirrored
      relation = if is_mirrored { "a mirror image thereof" } else { "identical thereto" }
      "{start}, the {side_words(opposite).0} being {relation}"
    }
    :cutaway(_) => "a sectional view taken along line {own}–{own} of FIG. {from}, showing {parts}"
    :moved(_) => "a view similar to FIG. {from}, with {expected_moves(shown)}"
    :enlarged(_, _) =>
      "an enlarged view of area {expected_area(plan, figure)} of FIG. {from}, showing {parts}"
  }
}

fn expected_reason(job: Job, plan: Plan, side: Side) -> Text {
  (name, _, opposite) = side_words(side)
  if job.features.on(side).is_empty() { return "The {name} carries no features." }
  if not is_left_out_as_twin(job, side) {
    return "The {name} is shown in FIG. {number_showing(job, plan, side)}."
  }

  is_mirrored = job.pair(side.axis).likeness == :mirrored
  relation = if is_mirrored { "a mirror image of" } else { "identical to" }
  "The {name} is {relation} the {side_words(opposite).0}, "
    + "and each of its features has a partner in FIG. {number_showing(job, plan, opposite)}."
}

fn expect_list(job: Job, plan: Plan) {
  var expected: List<Text> = ["BRIEF DESCRIPTION OF THE DRAWINGS", ""]
  for at, figure in plan.figures.all {
    broken = if plan.is_lean { plan.in_broken_lines(job.features.all, figure.view) } else { [] }
    more = if broken.is_empty() { "" } else { " The broken lines show {expected_moves(broken)}." }
    expected.push("FIG. {at + 1} is {expected_description(job, plan, figure)}.{more}")
  }

  left_out = Side.all.filter(side => number_of(plan, side) is none)
  if not left_out.is_empty() { expected += ["", "VIEWS LEFT OUT", ""] }
  expected += left_out.map(side => expected_reason(job, plan, side))
  expect as_text(job, plan) == "{expected.join("\n")}\n"
}

test "the list has a caption for each figure, and a reason for each other side" (answers: Answers) {
  job = answers.named_job()
  expect_list(job, plan_full_set(job))
}

test "the lean list has a caption for each figure, and a reason for each other side" (seed: u32) {
  job = loose_job(seed)
  expect_list(job, plan_both_sets(job).lean)
}

// The list for this job, when its title and every second name have `gap` between their words.
fn list_with_gap(job: Job, gap: Str) -> Text {
  features = job.features.all.map(feature => {
    between = if feature.numeral % 4 == 0 { gap } else { " " }
    Feature { ..feature, name: "the{between}big{between}{feature.name}" }
  })

  spaced = Job { ..job, title: "{gap}new{gap}gadget{gap}", features: Features.of(features) }
  as_text(spaced, plan_full_set(spaced))
}

test "the list reads the same, whatever is between the words that were typed" (answers: Answers) {
  job = answers.named_job()
  plain = list_with_gap(job, " ")
  expect plain.contains(" view of the new gadget.\n")
  for gap in gaps { expect list_with_gap(job, gap) == plain }
}

// The list for this job, when its title and some of its names end in `ending`.
fn list_with_ending(job: Job, ending: Str) -> Text {
  features = job.features.all.map(feature => {
    if feature.name.size % 2 == 0 {
      Feature { ..feature, name: feature.name + ending }
    } else {
      feature
    }
  })

  ended = Job { ..job, title: job.title + ending, features: Features.of(features) }
  plans = plan_both_sets(ended)
  as_text(ended, if job.is_lean { plans.lean } else { plans.full })
}

// "§" marks where each ending goes, so "§." is an ending that closes a sentence.
test "what was typed stays as it is, and a sentence only gains a period if it lacks one" (
  seed: u32,
  is_lean: Bool,
) {
  job = Job { ..loose_job(seed), is_lean }
  marked = list_with_ending(job, "§")
  for (typed, closing) in [(".", "."), (". ", "."), ("...", "..."), ("?", "?."), (".)", ".).")] {
    expect list_with_ending(job, typed) == marked.replace("§.", closing).replace("§", typed.trim())
  }
}

test "the client reads of every part that's hidden, tiny or moving" (answers: Answers) {
  job = answers.named_job()
  text = as_text(job, plan_full_set(job))
  for feature in job.features.all {
    mentions = text.lines().filter(line => line.contains("the {feature.name}"))
    if feature.is_hidden() { expect mentions.any(line => line.contains("sectional view")) }
    if feature.is_small { expect mentions.any(line => line.contains("enlarged view")) }
    if feature.motion is some(motion) {
      expect text.contains("{feature.name} {moved_words(motion)}")
    }
  }
}

test "a plain side that nobody asked for has a remark, and each remark is true" (answers: Answers) {
  job = answers.named_job()
  plan = plan_full_set(job)
  for figure in plan.figures.all {
    :outside(side) = figure.view else continue
    said = remark(job, plan, figure)
    if is_disputed(job, side) {
      expect said == "It doesn't match the {side_words(side_words(side).2).0}."
    } else if job.features.on(side).is_empty() and not job.requested.has(side) {
      expect said == "It's only drawn to carry a section line."
      expect plan.figures.all.any(
        other => other.view is :cutaway(_) and other.parent == figure.number
      )
    } else if job.corner is not none and is_left_out_as_twin(Job { ..job, corner: none }, side) {
      partner = side_words(side_words(side).2).0
      expect said == "It matches the {partner}, but FIG. 1 doesn't show its features."
      expect not plan.figures.all[0].view.shows(job.features.on(side)[0])
    } else {
      expect said is none
    }
  }
}

test "with three pairs of twins, FIG. 1 is taken from the far corner, and says why" {
  twins = Pair { likeness: :mirrored }
  job = Job {
    ..job_with(Side.all.map(side => outside("pip", side))),
    depth: twins,
    width: twins,
    height: twins,
  }

  plan = plan_full_set(job)
  expect caption(job, plan, plan.figures.all[0])
    == "FIG. 1 is a rear, bottom and left side perspective view of the gadget."
  expect remark(job, plan, plan.figures.all[0])
    == "Taken from this corner to show the features on the rear, the left side and the bottom."
}
