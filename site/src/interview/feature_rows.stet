// A list of features that can be changed or removed, with a form below it for adding another.
import icons { Icon }
import ../desk
import ../rules/features { Feature }
import ../rules/wording { place_name }
import ./changes { ChangeForm }
import ./feature_form { FeatureForm }

pub const new_feature_id: HtmlName = "new-feature"

pub view FeatureRows(listed: [Feature], empty: Str, edit draft: Feature) {
  fn add(feature: Feature) {
    if not desk.change(job => job.features.add(feature)) { return }
    @draft = Feature { name: "", place: feature.place }
  }

  if listed.is_empty() {
    <p class="muted">{empty}</p>
  } else {
    <ul class="features" tabindex="-1">
      for feature in listed { <Row feature={feature}/> }
    </ul>
  }
  <FeatureForm draft={edit @draft} id={new_feature_id} label="New feature" on.save={add(value)}>
    <button class="primary"><Icon name={icons.plus}/>"Add"</button>
  </FeatureForm>
}

view Row(feature: Feature) {
  <li>
    if changes.is_open(feature) {
      <ChangeForm feature={feature}/>
    } else {
      <Summary feature={feature}/>
      <button
        class="ghost icon small"
        aria-label="Change {feature.name} {feature.numeral}"
        on.click={changes.open(feature)}
      >
        <Icon name={icons.pencil}/>
      </button>
      <button
        class="ghost icon small"
        aria-label="Remove {feature.name} {feature.numeral}"
        on.click={desk.change(job => job.features.remove(feature.numeral))}
      >
        <Icon name={icons.trash_2}/>
      </button>
    }
  </li>
}

pub view Summary(feature: Feature) {
  <b class="numeral">"{feature.numeral}"</b>
  <div class="summary">
    "{feature.name} "
    <small>
      {place_name(feature.place)} if feature.is_small { ", tiny" }
    </small>
  </div>
}
