// The question of which features move.
import ../desk
import ../rules/features { Feature, Motion }
import ./drafts
import ./feature_rows { Summary }

// A feature's form doesn't ask what Motion does, so this is the one change that leaves it open.
fn answer(feature: Feature, answered: Feature) {
  draft = drafts.held_in(:change(feature))
  if desk.change(job => job.features.update(answered)) and draft is some(typed) {
    drafts.open_change(answered, Feature {
      ..typed,
      motion: answered.motion,
      is_separate: answered.is_separate,
    })
  }
}

pub view MotionStep() {
  if desk.job.features.all.is_empty() {
    <p class="muted">"Nothing can move yet. Add features under Sides or Inside first."</p>
  } else if desk.job.is_lean {
    <p class="muted">
      "The lean set uses broken lines instead, unless the view is crowded or you tick one of its parts."
    </p>
  }
  <ul class="features">
    for feature in desk.job.features.all {
      <li>
        <Summary feature={feature}/>
        <select
          aria-label="How {feature.name} {feature.numeral} moves"
          class.moving={feature.moves()}
          value={feature.motion}
          on.change={answer(feature, feature.with_motion(value))}
        >
          <option value="">"Stays put"</option>
          for motion in Motion.all { <option value={motion.name}>{motion.label}</option> }
        </select>
        if desk.job.is_lean and feature.moves() {
          <label>
            <input
              type="checkbox"
              aria-label="Separate figure for {feature.name} {feature.numeral}"
              checked={feature.is_separate}
              on.change={answer(feature, Feature { ..feature, is_separate: checked })}
            />
            "Separate figure"
          </label>
        }
      </li>
    }
  </ul>
}
