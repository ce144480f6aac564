import ../rules/box { Axis }
import ../rules/job { Job, Length }
import ./space { Point }

// The tests measure for themselves, so that a slip in `Point.distance_to` can't change them too.
pub fn distance(a: Point, b: Point) -> F64 {
  step = a.plus(b, times: -1.0)
  (step.x * step.x + step.y * step.y).sqrt()
}

pub fn shaped(job: Job, lengths: [Length]) -> Job {
  var resized = job
  for at, axis in Axis.all { resized.pair(axis).distance = lengths[at] }
  resized
}
