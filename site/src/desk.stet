// The job that's open, with its history, and the plans that follow from it.
import storage
import extra/undo { History }
import widgets/toasts
import ./interview/drafts
import ./rules/box { Side }
import ./rules/examples
import ./rules/intake { is_sound, read_stored }
import ./rules/job { Job }
import ./rules/lean { plan_both_sets }

var history = History<Job>.new()
var last_field: Text? = none

live saved = storage.slot(
  "job",
  examples.sharpener(),
  from_text: read_stored,
  area: :unsent,
  on.outside_change: follow_other_tab(),
)

pub live job = @saved.value
pub live is_unreadable = @saved.is_unreadable
pub live plans = plan_both_sets(@job)
pub live plan = if @job.is_lean { @plans.lean } else { @plans.full }
pub live can_undo = @history.can_undo()
pub live can_redo = @history.can_redo()

// A run of changes to the same `field`, such as the letters of a title, is undone as one step.
// Returns false, and changes nothing, if the page was showing a job that's out of date.
pub fn change(make_change: fn(edit Job), field: Text? = none) -> ignorable Bool {
  if catch_up() { return false }
  var changed = copy @job
  make_change(edit changed)
  if changed == @job { return true }
  if not is_sound(changed) { panic("forms and files only let sound answers through") }

  if field is none or field != @last_field { @history.record(@job) }
  @last_field = field
  keep(changed)
  true
}

// A tab that's frozen can miss what another saves, and what's then done in it was meant for the old
// job, whose numerals may now stand for other features. Returns true if it had missed something.
fn catch_up() -> Bool {
  shown = copy @job
  @saved.read_again()
  if @job == shown { return false }

  toasts.show("Another tab has changed the job. Look it over, and try again.", kind: :warning)
  true
}

pub fn step_back() {
  if catch_up() { return }
  var earlier = copy @job
  if @history.undo(edit earlier) { restore(earlier) }
}

pub fn step_forward() {
  if catch_up() { return }
  var later = copy @job
  if @history.redo(edit later) { restore(later) }
}

fn restore(version: Job) {
  @last_field = none
  keep(version)
}

fn keep(version: Job) {
  @saved.set(version)
  drafts.close_outdated(@job.features)
}

// Once another tab has changed the job, an undo here would erase that tab's work.
fn follow_other_tab() {
  @history.clear()
  @last_field = none
  drafts.close_outdated(@job.features)
}

pub fn set_requested(side: Side, is_requested: Bool) {
  change(it => {
    it.requested.retain(other => other != side)
    if is_requested { it.requested.push(side) }
  })
}
