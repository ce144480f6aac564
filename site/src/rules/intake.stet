// What a job has to be like to get onto the desk, whether from a form, a file or the browser.
import json
import unicode
import ./features { Feature, Features, object_numeral }
import ./job { Job }

// A line break would split a caption in two.
fn is_one_line(text: Str) -> Bool { not text.has('\n') and not text.has('\r') }

pub fn is_name(text: Str) -> Bool {
  not text.is_blank() and is_one_line(text) and unicode.trim(text) == text
}

pub fn is_sound(job: Job) -> Bool {
  is_one_line(job.title)
    and job.features.all.all(feature => is_name(feature.name) and feature.numeral > object_numeral)
}

pub fn file_name(job: Job) -> Text {
  // It's short enough for a disk, with room for what a browser adds, such as " (1).crdownload".
  claim result.size <= 211 and result.ends_with(".views.json")

  // Before the ending comes as much of the title as fits in 200 bytes, in whole characters.
  spec title = job.title.trim()
  spec kept = result.size - 11
  claim if job.title.is_blank() {
    result == "job.views.json"
  } else {
    result.starts_with(title[..kept])
      and title.is_boundary(kept)
      and every more in kept + 1..=min(title.size, 200) { not title.is_boundary(more) }
  }

  name = if job.title.is_blank() { "job" } else { job.title.trim().first_bytes(200) }
  "{name}.views.json"
}

pub fn write_file(job: Job) -> Text { json.encode(job) }

pub fn read_file(text: Str) -> Job? {
  // No file can bring in a blank name, a line break, or a numeral that's 10 or less.
  claim if result is some(job) {
    not job.title.has('\n') and not job.title.has('\r') and every feature in job.features.all {
      not feature.name.is_blank()
        and not feature.name.has('\n')
        and not feature.name.has('\r')
        and feature.numeral > 10
    }
  }

  // Every key in the file, at any depth, is one that a job has.
  claim if result is some(job) { json.means_as_saved(json.unmarked(text), job) }

  job = json.decode_saved<Job>(text) catch _ { return none }
  if is_sound(job) { job } else { none }
}

pub proof fn a_saved_file_opens(job: Job) {
  require is_sound(job)

  claim read_file(write_file(job)) == job
}

// An earlier version of the page opened unsound files, and kept them in the browser. That may be
// someone's only copy, so it's mended and not refused.
pub fn read_stored(text: Str) -> Job? {
  // A sound job comes back as it is. Unlike a file, it may have unknown keys, which are skipped.
  claim every job: Job {
    if json.means(text, job) and is_sound(job) { result == job }
  }

  job = try json.try_decode<Job>(text)
  if is_sound(job) { job } else { mended(job) }
}

fn mended(job: Job) -> Job {
  var features = job.features
  for feature in job.features.all {
    name = on_one_line(feature.name)
    features.update(Feature { ..feature, name: if is_name(name) { name } else { "unnamed part" } })
  }

  if features.all.any(feature => feature.numeral <= object_numeral) {
    features = Features.of(features.all)
  }

  Job { ..job, title: on_one_line(job.title), features }
}

fn on_one_line(text: Str) -> Text { unicode.trim(text.replace("\r", " ").replace("\n", " ")) }
