import ./examples
import ./plan { plan_for }

test "the padlock's captions name each parent, moving part and twin" {
  job = examples.padlock()
  expect as_text(job, plan_for(job)).lines() == [
    "BRIEF DESCRIPTION OF THE DRAWINGS",
    "",
    "FIG. 1 is a rear, top and right side perspective view of the padlock.",
    "FIG. 2 is a front elevation view of the padlock, the rear being identical thereto.",
    "FIG. 3 is a top plan view of the padlock.",
    "FIG. 4 is a bottom plan view of the padlock.",
    "FIG. 5 is a sectional view taken along line 5–5 of FIG. 3, showing the locking cam, the cylinder and the spring.",
    "FIG. 6 is a view similar to FIG. 3, with the shackle open.",
    "FIG. 7 is a view similar to FIG. 5, with the locking cam turned.",
    "FIG. 8 is an enlarged view of area 8 of FIG. 4, showing the keyway.",
    "",
    "VIEWS LEFT OUT",
    "",
    "The rear is identical to the front, and each of its features has a partner in FIG. 2.",
    "The right side carries no features.",
    "The left side carries no features.",
  ]
}

test "a job with no title and nothing left out still reads well" {
  job = Job { ..Job(), requested: Side.all }
  text = as_text(job, plan_for(job))
  expect text.ends_with("FIG. 7 is a bottom plan view of the invention.\n")
}
