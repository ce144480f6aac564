// The job that's open, and the plan that follows from it.
import ./rules/box { Side }
import ./rules/examples
import ./rules/job { Job }
import ./rules/plan { plan_for }

pub var job = examples.sharpener()
pub live plan = plan_for(@job)

pub fn change(make_change: fn(edit Job)) { make_change(edit @job) }

pub fn set_requested(side: Side, is_requested: Bool) {
  change(it => {
    it.requested.retain(other => other != side)
    if is_requested { it.requested.push(side) }
  })
}
