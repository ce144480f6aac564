import ./helpers { job_with, outside }

fn with_two_handles() -> Job {
  var job = job_with([outside("handle", :left), outside("handle", :right)])
  job.pair(:width).likeness = :mirrored
  job
}

test "of two mirrored sides, one is drawn" {
  expect excuse_for(with_two_handles(), :right) is none
  expect excuse_for(with_two_handles(), :left) == Excuse.twin(:mirrored)
  expect excuse_for(with_two_handles(), :top) == Excuse.plain
}

test "sides that happen to match are both drawn until someone says that they're alike" {
  var job = with_two_handles()
  job.width.likeness = none
  expect excuse_for(job, :left) is none
}

test "a stray feature on either side keeps both" {
  var job = with_two_handles()
  job.features.add(outside("socket", each(Side.left, Side.right)))
  expect excuse_for(job, :left) is none and excuse_for(job, :right) is none
}

test "a bare side is drawn if it's said to mirror one that isn't bare" {
  var job = with_two_handles()
  job.features.remove(12)
  expect excuse_for(job, :left) is none
}

test "a side that's asked for is drawn" {
  job = Job { ..with_two_handles(), requested: [:left, :top] }
  expect Side.all.filter(side => excuse_for(job, side) is none) == [:right, :left, :top]
}
