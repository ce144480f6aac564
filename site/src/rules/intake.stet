// What a job has to be like to get onto the desk, whether from a form, a file or the browser.
import json
import unicode
import ./features { Feature, Features, object_numeral }
import ./job { Job }

// A line break would split a caption in two.
fn is_one_line(text: Str) -> Bool { not text.has('\n') and not text.has('\r') }

pub fn is_name(text: Str) -> Bool {
  not text.is_blank() and is_one_line(text) and unicode.trim(text) == text
}

pub fn is_sound(job: Job) -> Bool {
  is_one_line(job.title)
    and job.features.all.all(feature => is_name(feature.name) and feature.numeral > object_numeral)
}

// An earlier version of the page opened unsound files, and kept them in the browser. That may be
// someone's only copy, so it's mended and not refused.
pub fn read_stored(text: Str) -> Job? {
  // A sound job comes back as it is. Unlike a file, it may have unknown keys, which are skipped.
  claim every job: Job {
    if json.means(text, job) and is_sound(job) { result == job }
  }

  job = try json.try_decode<Job>(text)
  if is_sound(job) { job } else { mended(job) }
}

fn mended(job: Job) -> Job {
  var features = job.features
  for feature in job.features.all {
    name = on_one_line(feature.name)
    features.update(Feature { ..feature, name: if is_name(name) { name } else { "unnamed part" } })
  }

  if features.all.any(feature => feature.numeral <= object_numeral) {
    features = Features.of(features.all)
  }

  Job { ..job, title: on_one_line(job.title), features }
}

fn on_one_line(text: Str) -> Text { unicode.trim(text.replace("\r", " ").replace("\n", " ")) }
