import ./helpers { job_with, outside }

fn with_two_handles() -> Job {
  var job = job_with([outside("handle", :left), outside("handle", :right)])
  job.pair(:width).likeness = :mirrored
  job
}

test "of two mirrored sides, one is drawn" {
  expect verdict_on(with_two_handles(), :right) == :needed(:has_features)
  expect verdict_on(with_two_handles(), :left) == :excused(:twin(:mirrored))
  expect verdict_on(with_two_handles(), :top) == :excused(:plain)
}

test "sides that happen to match are both drawn until someone says that they're alike" {
  var job = with_two_handles()
  job.width.likeness = none
  expect verdict_on(job, :left) == :needed(:has_features)
}

test "a stray feature on either side keeps both" {
  var job = with_two_handles()
  job.features.add(outside("socket", each(Side.left, Side.right)))
  for side in [Side.left, Side.right] { expect verdict_on(job, side) == :needed(:disputed) }
}

test "a bare side is drawn if it's said to mirror one that isn't bare" {
  var job = with_two_handles()
  job.features.remove(12)
  expect verdict_on(job, :left) == :needed(:disputed)
}

test "a side that's asked for is drawn" {
  job = Job { ..with_two_handles(), requested: [:left, :top] }
  expect Side.all.filter(side => verdict_on(job, side) is :needed(_)) == [:right, :left, :top]
}

test "a corner that looks away makes an unfaced twin only of a side that would be left out" {
  var job = Job { ..with_two_handles(), corner: :front_top_right }
  job.depth.likeness = :identical
  expect verdict_on(job, :left) == :needed(:unfaced_twin)
  expect verdict_on(job, :rear) == :excused(:plain)
  job.requested.push(:left)
  expect verdict_on(job, :left) == :needed(:requested)
  job.features.add(outside("socket", :left))
  expect verdict_on(job, :left) == :needed(:disputed)
}
