import ./box { thirds }
import ./captions { caption, reason, remark }
import ./examples
import ./helpers { Answers, inside, job_with, moving, outside, remarks_of, small, ticked, turning }
import ./job { Pair }

fn captions_of(job: Job) -> List<Text> {
  lean = plan_both_sets(job).lean
  lean.figures.all.map(figure => caption(job, lean, figure))
}

fn moved_views(job: Job) -> Int {
  plan_both_sets(job).lean.figures.all.count(figure => figure.view is :moved(_))
}

const three_controls: List<Feature> = [
  moving(outside("knob", :front, 0, 0), :turns),
  moving(outside("key", :front, 1, 0), :presses),
  moving(outside("flap", :front, 2, 0), :opens),
]

test "three moving parts in their own spots go in broken lines, whatever stays put beside them" {
  job = Job { ..job_with(three_controls + [outside("lamp", :front, 0, 0)]), requested: [:front] }
  expect captions_of(job) == [
    "FIG. 1 is a front, top and right side perspective view of the gadget.",
    "FIG. 2 is a front elevation view of the gadget. "
      + "The broken lines show the knob turned, the key pressed and the flap open.",
  ]
}

test "a fourth moving part, or two in one spot, keep the moved view, which says why" {
  [knob, key, flap] = three_controls else panic("there are three")
  job = job_with(
    each(
      three_controls + [moving(outside("tray", :front, 1, 2), :slides)],
      [knob, Feature { ..key, place: knob.place }, flap],
      [ticked(knob), knob],
    )
  )
  plans = plan_both_sets(job)
  expect plans.lean.figures == plans.full.figures
  expect captions_of(job).all(it => not it.contains("broken"))
  expect remarks_of(job, plans.lean) == ["Too crowded for broken lines."]
  expect remarks_of(job, plans.full) == []
}

test "a tick keeps the moved view without a remark, but only on a part that moves" {
  job = job_with([ticked(turning(outside("dial", :top)))])
  expect moved_views(job) == 1 and remarks_of(job, plan_both_sets(job).lean) == []
  expect moved_views(job_with([turning(outside("dial", :top)), ticked(outside("lamp", :top))])) == 0
}

test "a tick counts for the partner only while its own side is left out" {
  knobs = [turning(outside("knob", :right)), ticked(turning(outside("knob", :left)))]
  var job = Job { ..job_with(knobs), width: Pair { likeness: each(:mirrored, :identical) } }
  expect plan_both_sets(job).lean.figures.has(:moved(:side(:right)))
  job.requested.push(:left)
  expect plan_both_sets(job).lean.figures.has(:moved(:side(:left))) and moved_views(job) == 1
}

test "a tick on a part where two cuts cross keeps the moved view of each" {
  (cam, gear) = (inside("cam", 0, 0, 1), inside("gear", 1, 2, 0))
  still = [inside("cell", 2, 2, 1), inside("coil", 1, 0, 2)]
  shaft = turning(inside("shaft", 1, 1, 1))
  others: List<Feature> = [turning(cam), turning(gear)] + still
  expect moved_views(job_with([shaft] + others)) == 0
  expect moved_views(job_with([ticked(shaft)] + others)) == 2
}

test "an enlarged view keeps its remark under its new number" {
  // The top is dropped, though its screw is why the view has a remark.
  screws = [Side.front, Side.top].map(side => small(outside("screw", side)))
  job = job_with(screws + [turning(outside("dial", :front, 0, 0))])
  lean = plan_both_sets(job).lean
  last = lean.figures.all[lean.figures.all.size - 1]
  expect last.number == 3 and not lean.figures.has(:outside(:top))
  expect last.view is :enlarged(_, _) and remark(job, lean, last) == "It also stands for 14."
}

fn with_ticks(job: Job, is_separate: Bool) -> Job {
  var changed = job
  for feature in job.features.all { changed.features.update(Feature { ..feature, is_separate }) }
  changed
}

test "the full set reads the same, whatever is ticked or chosen" (answers: Answers) {
  job = answers.named_job()
  full = plan_both_sets(job).full
  for other in [with_ticks(job, false), with_ticks(job, true), Job { ..job, is_lean: true }] {
    expect plan_both_sets(other).full == full
    expect captions.as_text(other, full) == captions.as_text(job, full)
    expect remarks_of(other, full) == remarks_of(job, full)
  }
}

fn reasons_of(job: Job) -> List<Text> {
  lean = plan_both_sets(job).lean
  lean.omissions.map(omission => reason(lean, omission))
}

test "the lean sharpener does without a second perspective that would only tie" {
  expect captions_of(examples.sharpener()) == [
    "FIG. 1 is a front, top and left side perspective view of the electric pencil sharpener.",
    "FIG. 2 is a front elevation view of the electric pencil sharpener. The broken lines show the shavings drawer slid out.",
    "FIG. 3 is a right side elevation view of the electric pencil sharpener, the left side being a mirror image thereof.",
    "FIG. 4 is a sectional view taken along line 4–4 of FIG. 2, showing the helical cutter, the stop switch and the motor.",
    "FIG. 5 is an enlarged view of area A of FIG. 4, showing the stop switch.",
  ]
  expect reasons_of(examples.sharpener()) == [
    "The rear carries no features.",
    "The left side is a mirror image of the right side, and each of its features has a partner in FIG. 3.",
    "The top is shown in FIG. 1.",
    "The bottom carries no features.",
  ]
}

test "the lean padlock's section line moves to the bottom" {
  expect captions_of(examples.padlock()) == [
    "FIG. 1 is a rear, top and right side perspective view of the padlock. The broken lines show the shackle open.",
    "FIG. 2 is a front elevation view of the padlock, the rear being identical thereto.",
    "FIG. 3 is a bottom plan view of the padlock.",
    "FIG. 4 is a sectional view taken along line 4–4 of FIG. 3, showing the locking cam, the cylinder and the spring. The broken lines show the locking cam turned.",
    "FIG. 5 is an enlarged view of area A of FIG. 3, showing the keyway.",
  ]
}

test "a second perspective stands for two sides, one of them a twin's opposite" {
  job = helpers.button_box()
  expect captions_of(job) == [
    "FIG. 1 is a front, top and left side perspective view of the invention.",
    "FIG. 2 is a rear, bottom and right side perspective view of the invention. The broken lines show the button pressed and the battery removed.",
  ]
  expect reasons_of(job) == [
    "The front is shown in FIG. 1.",
    "The rear carries no features.",
    "The right side is shown in FIG. 2.",
    "The left side is a mirror image of the right side, and each of its features has a partner in FIG. 2.",
    "The top carries no features.",
    "The bottom is shown in FIG. 2.",
  ]
  expect remarks_of(job, plan_both_sets(job).lean)
    == ["Taken from this corner to show the features on the left side."]
}

test "any number of parts gather on a perspective, in the order of their numerals" {
  parts = [Side.top, Side.front, Side.right].flat_map(
    side => thirds.map(column => turning(outside("{side.name} dial {column % 2}", side, column)))
  )
  expect captions_of(job_with(parts)) == [
    "FIG. 1 is a front, top and right side perspective view of the gadget. The broken lines show "
      + "the top dial 0 turned, the top dial 1 turned, the front dial 0 turned, "
      + "the front dial 1 turned, the right dial 0 turned and the right dial 1 turned.",
  ]
}
