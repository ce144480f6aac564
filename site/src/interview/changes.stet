// The forms that are open to change a feature. What they hold is kept here, so that it's still
// there after a look at another step or side.
import unicode
import ../desk
import ../rules/features { Feature, Motion }
import ./feature_form { FeatureForm }

// What each form holds, by the feature as the job has it.
var drafts = Map<Feature, Feature>()

pub fn field_id(feature: Feature) -> HtmlName { "name-{feature.numeral}" }

pub fn is_open(feature: Feature) -> Bool { @drafts.has(feature) }

// What saving its form would make of a feature, if that's anything new.
pub fn unsaved(feature: Feature) -> Feature? {
  draft = try @drafts.get(feature)
  changed = Feature { ..draft, name: unicode.trim(draft.name) }
  if changed == feature { none } else { changed }
}

pub fn open(feature: Feature) {
  @drafts[feature] = feature
  Window.focus(field_id(feature))
}

fn close(feature: Feature) { _ = @drafts.swap_remove(feature) }

pub fn close_all() { @drafts.clear() }

// A form closes when its feature changes or goes, so that it can't save an outdated copy.
pub fn close_outdated() {
  features = desk.job.features.all
  @drafts.retain((feature, _) => features.has(feature))
}

pub fn set_motion(feature: Feature, motion: Motion?) {
  answer_motion(feature, feature.with_motion(motion))
}

pub fn set_separate(feature: Feature, is_separate: Bool) {
  answer_motion(feature, Feature { ..feature, is_separate })
}

// The form doesn't ask what Motion does, so this is the one change to a feature that leaves it
// open.
fn answer_motion(feature: Feature, answered: Feature) {
  draft = copy @drafts.get(feature)
  if desk.change(job => job.features.update(answered)) and draft is some(typed) {
    @drafts[answered] = Feature {
      ..typed,
      motion: answered.motion,
      is_separate: answered.is_separate,
    }
  }
}

pub view ChangeForm(feature: Feature) {
  fn save(changed: Feature) {
    if desk.change(job => job.features.update(changed)) { close(feature) }
  }

  <FeatureForm
    draft={edit @drafts[feature]}
    id={field_id(feature)}
    label="Name"
    on.save={save(value)}
  >
    <button type="button" on.click={close(feature)}>"Cancel"</button>
    <button class="primary">"Save"</button>
  </FeatureForm>
}
