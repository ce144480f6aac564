// Putting one job away and taking up another.
import browser
import widgets/dialog
import widgets/toasts
import ./desk
import ./interview/interview
import ./rules/examples
import ./rules/intake
import ./rules/job { Job }
import ./rules/job_file

pub action start_blank() {
  skip if running

  if await switch_to(Job()) { Window.focus("title") }
}

pub action open_example(example: Job) {
  skip if running

  _ = await switch_to(example)
}

pub action open_file(file: File) {
  queue if running

  text = await Files.read_text(file)
  if text is some(written) and job_file.read_file(written) is some(opened) {
    _ = await switch_to(opened)
  } else {
    toasts.show("That isn't a job that was saved from this page.", kind: :error)
  }
}

pub fn save_file() {
  Files.download(File([job_file.write_file(desk.job)], job_file.file_name(desk.job)))
}

// The browser keeps only one job, so this asks before it replaces someone's own work.
fn switch_to(next: Job) -> Bool {
  is_own_work = desk.job != Job() and not examples.all().has(desk.job)
  if is_own_work {
    detail = "To keep it, save it to a file first. Undo can bring it back, "
      + "but only until you leave the page or make a change in another tab."
    if not await dialog.confirm("Replace this job?", detail: detail, accept: "Replace") {
      return false
    }
  }

  if not desk.change(it => it = next) { return false }
  interview.start_over()
  true
}
