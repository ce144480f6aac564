// A list of features that can be changed or removed, with a form below it for adding another.
import icons { Icon }
import ../desk
import ../rules/features { Feature }
import ../rules/wording { place_name }
import ./drafts { DraftForm, Form }

pub view FeatureRows(listed: [Feature], empty: Str, form: Form) {
  fn add(feature: Feature) {
    if desk.change(job => job.features.add(feature)) { drafts.finish(form) }
  }

  if listed.is_empty() {
    <p class="muted">{empty}</p>
  } else {
    <ul class="features" tabindex="-1">
      for feature in listed { <Row feature={feature}/> }
    </ul>
  }
  <DraftForm form={form} features={desk.job.features} on.save={add(value)}>
    <button class="primary"><Icon name={icons.plus}/>"Add"</button>
  </DraftForm>
}

view Row(feature: Feature) {
  fn open() {
    drafts.open_change(feature, feature)
    Window.focus(Form.change(feature).field_id())
  }

  fn save(changed: Feature) {
    if desk.change(job => job.features.update(changed)) { drafts.finish(:change(feature)) }
  }

  <li>
    if drafts.held_in(:change(feature)) is not none {
      <DraftForm form={:change(feature)} features={desk.job.features} on.save={save(value)}>
        <button type="button" on.click={drafts.finish(:change(feature))}>"Cancel"</button>
        <button class="primary">"Save"</button>
      </DraftForm>
    } else {
      <Summary feature={feature}/>
      <button
        class="ghost icon small"
        aria-label="Change {feature.name} {feature.numeral}"
        on.click={open()}
      >
        <Icon name={icons.pencil}/>
      </button>
      <button
        class="ghost icon small"
        aria-label="Remove {feature.name} {feature.numeral}"
        on.click={desk.change(job => job.features.remove(feature.numeral))}
      >
        <Icon name={icons.trash_2}/>
      </button>
    }
  </li>
}

pub view Summary(feature: Feature) {
  <b class="numeral">"{feature.numeral}"</b>
  <div class="summary">
    "{feature.name} "
    <small>
      {place_name(feature.place)} if feature.is_small { ", tiny" }
    </small>
  </div>
}
