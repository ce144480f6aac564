// What a corner that's chosen for FIG. 1 does to both sets.
import ./box { Corner, Side }
import ./captions { as_text, caption, remark }
import ./examples
import ./helpers { button_box, loose_job, remarks_of }
import ./job { Job }
import ./lean { plan_both_sets }
import ./plan { plan_full_set }

test "FIG. 1 is from the chosen corner in both sets, has no remark, and loses no feature" (
  seed: u32,
) {
  for corner in Corner.all {
    job = Job { ..loose_job(seed), corner }
    plans = plan_both_sets(job)
    for plan in [plans.full, plans.lean] {
      expect plan.figures.all[0].view == :perspective(corner)
      expect remark(job, plan, plan.figures.all[0]) is none
      for feature in job.features.all { expect not plan.figures.showing(feature).is_empty() }
    }
  }
}

test "choosing the corner that Automatic takes changes neither set" (seed: u32) {
  job = Job { ..loose_job(seed), corner: none }
  plans = plan_both_sets(job)
  :perspective(corner) = plans.full.figures.all[0].view else panic("FIG. 1 is a perspective")
  expect plan_both_sets(Job { ..job, corner }) == plans
}

test "past FIG. 1, the full set is Automatic's with each twin that's out of sight drawn anyway" (
  seed: u32,
  corner: Corner,
) {
  var automatic = Job { ..loose_job(seed), corner: none }
  chosen = plan_full_set(Job { ..automatic, corner })
  for omission in plan_full_set(automatic).omissions {
    if omission.excuse is :twin(_) and not corner.faces(omission.side) {
      automatic.requested.push(omission.side)
    }
  }

  expect chosen.figures.all[1..] == plan_full_set(automatic).figures.all[1..]
  expect chosen.omissions == plan_full_set(automatic).omissions
}

test "from the right, the sharpener's left vent needs a view of its own, which says why" {
  var job = Job { ..examples.sharpener(), corner: :front_top_right }
  plans = plan_both_sets(job)
  expect plans.full.figures.all[2..4].map(it => caption(job, plans.full, it)) == [
    "FIG. 3 is a right side elevation view of the electric pencil sharpener.",
    "FIG. 4 is a left side elevation view of the electric pencil sharpener.",
  ]
  expect plans.lean.figures.all[1..3].map(it => it.view) == [:outside(:front), :outside(:left)]
  expect (plans.full.figures.all.size, plans.lean.figures.all.size) == (8, 5)
  for plan in [plans.full, plans.lean] {
    expect remarks_of(job, plan)
      == ["It matches the right side, but FIG. 1 doesn't show its features."]
  }

  job.requested.push(:left)
  expect remarks_of(job, plan_full_set(job)) == []
}

test "a twin that's out of sight has its own moved view, or its own broken lines" {
  job = Job { ..button_box(), corner: :front_top_right }
  plans = plan_both_sets(job)
  expect [Side.right, Side.left].all(side => plans.full.figures.has(:moved(:side(side))))
  expect as_text(job, plans.lean).lines()[2..] == [
    "FIG. 1 is a front, top and right side perspective view of the invention. The broken lines show the button pressed.",
    "FIG. 2 is a rear, bottom and left side perspective view of the invention. The broken lines show the button pressed and the battery removed.",
    "",
    "VIEWS LEFT OUT",
    "",
    "The front is shown in FIG. 1.",
    "The rear carries no features.",
    "The right side is shown in FIG. 1.",
    "The left side is shown in FIG. 2.",
    "The top carries no features.",
    "The bottom is shown in FIG. 2.",
  ]
}

test "two plain sides that match are left out from any corner" {
  var job = Job { ..Job(), corner: each(Corner.all) }
  job.depth.likeness = :identical
  expect plan_full_set(job).figures.all.size == 1
}
