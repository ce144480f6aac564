// The file that a job is saved in: its name, its text, and reading that back.
import json
import ./intake { is_sound }
import ./job { Job }

const ending = ".views.json"

// A disk allows a name 255 bytes. This leaves room for the ending, and for what a browser adds,
// such as " (1).crdownload".
const max_title_bytes = 200

pub fn file_name(job: Job) -> Text {
  // The claims have their own copy of each constant, so that a slip in one can't change them too.
  spec suffix = ".views.json"
  spec room = 200
  claim result.size <= room + suffix.size and result.ends_with(suffix)

  // Before the ending comes as much of the title as there's room for, in whole characters.
  spec title = job.title.trim()
  spec kept = result.size - suffix.size
  claim if job.title.is_blank() {
    result == "job.views.json"
  } else {
    result.starts_with(title[..kept])
      and title.is_boundary(kept)
      and every more in kept + 1..=min(title.size, room) { not title.is_boundary(more) }
  }

  name = if job.title.is_blank() { "job" } else { job.title.trim().first_bytes(max_title_bytes) }
  "{name}{ending}"
}

pub fn write_file(job: Job) -> Text { json.encode(job) }

pub fn read_file(text: Str) -> Job? {
  // No file can bring in a blank name, a line break, or a numeral that's 10 or less.
  claim if result is some(job) {
    not job.title.has('\n') and not job.title.has('\r') and every feature in job.features.all {
      not feature.name.is_blank()
        and not feature.name.has('\n')
        and not feature.name.has('\r')
        and feature.numeral > 10
    }
  }

  // Every key in the file, at any depth, is one that a job has.
  claim if result is some(job) { json.means_as_saved(json.unmarked(text), job) }

  job = json.decode_saved<Job>(text) catch _ { return none }
  if is_sound(job) { job } else { none }
}

pub proof fn a_saved_file_opens(job: Job) {
  require is_sound(job)

  claim read_file(write_file(job)) == job
}
