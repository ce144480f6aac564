// The question of which features move.
import ../desk
import ../rules/features { Motion }
import ./changes
import ./feature_rows { Summary }

pub view MotionStep() {
  if desk.job.features.all.is_empty() {
    <p class="muted">"Nothing can move yet. Add features under Sides or Inside first."</p>
  }
  <ul class="features">
    for feature in desk.job.features.all {
      <li>
        <Summary feature={feature}/>
        <select
          aria-label="How {feature.name} {feature.numeral} moves"
          class.moving={feature.moves()}
          value={feature.motion}
          on.change={changes.set_motion(feature, value)}
        >
          <option value="">"Stays put"</option>
          for motion in Motion.all { <option value={motion.name}>{motion.label}</option> }
        </select>
      </li>
    }
  </ul>
}
