import ./examples
import ./helpers { job_with, outside }

expect examples.all().all(job => is_sound(job)) and is_sound(Job())

test is_name {
  "lid"         => true
  "écrou à 6"   => true
  ""            => false
  "\u{a0}"      => false
  "\u{200b}"    => false
  " lid"        => false
  "lid\nFIG. 9" => false
  "lid\rFIG. 9" => false
}

fn without_labels(job: Job) -> Job {
  features = Features.of(job.features.all.map(feature => Feature { ..feature, name: "" }))
  Job { ..job, title: "", features }
}

test "any stored job comes back sound, and only its names and numerals can differ" (job: Job) {
  stored = read_stored(json.encode(job)) else panic("the job was dropped")
  expect is_sound(stored)
  expect without_labels(stored) == without_labels(job)
}

fn labels(text: Str) -> List<Text>? {
  (try read_stored(text)).features.all.map(feature => "{feature.name} {feature.numeral}")
}

test "mending keeps the names and numerals that it can" {
  text = json.encode(job_with([outside(" flip\nlid", :top), outside("", :front)]))
  expect labels(text.replace("14", "101")) == ["flip lid 12", "unnamed part 101"]
  expect labels(text.replace("12", "-3")) == ["flip lid 12", "unnamed part 14"]
}
