// A warning for each pair of sides that's said to match and doesn't, since it costs a figure.
import ../desk
import ../interview/interview
import ../rules/box { Axis }
import ../rules/sides { is_disputed }
import ../rules/wording { likeness_name, pair_name }

pub view Disputes() {
  for axis in Axis.all {
    if is_disputed(desk.job, axis.near()) and desk.job.pair(axis).likeness is some(likeness) {
      <div class="alert warning" role="status">
        <p>
          "The {pair_name(axis)} are said to be {likeness_name(likeness)}, "
          "but their features don't match, so both are drawn. "
          <button class="link" on.click={interview.go_to(:matches)}>"See why"</button>
        </p>
      </div>
    }
  }
}
