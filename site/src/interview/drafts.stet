// What each form for a feature holds until it's added or saved. That's kept here, so that it's
// still there after a look at another step or side. Nothing here reads or changes the open job.
import unicode
import ../rules/box { Cell, Side, Spot }
import ../rules/features { Feature, Features }
import ./feature_form { FeatureForm }

// The two forms for new features are always open, and the six sides share the first. A change is
// known by its feature as the job has it.
pub type Form = new_outside | new_inside | change(Feature)

// What a form holds, with its name trimmed as saving would.
pub data Draft { form: Form, feature: Feature }

var held = blank_forms()

// The side that's chosen under Sides is the one that its new feature would go on.
pub live chosen_side = match @held[:new_outside].place {
  :outside(side, _) => side
  :inside(_) => panic("the form under Sides only offers places outside")
}

fn blank_forms() -> Map<Form, Feature> {
  var forms = Map<Form, Feature>()
  forms[:new_outside] = Feature { name: "", place: :outside(:front, Spot { column: 1, row: 1 }) }
  forms[:new_inside] = Feature { name: "", place: :inside(Cell { across: 1, down: 1, back: 1 }) }
  forms
}

// The id of the form's first field.
pub fn Form.field_id(self) -> HtmlName {
  if self is :change(feature) { "name-{feature.numeral}" } else { "new-feature" }
}

// Returns none if the form isn't open.
pub fn held_in(form: Form) -> Feature? { @held.get(form) }

// The drafts that the figures don't count yet: the changes in the order of these features, and then
// the new features.
pub fn unfinished(features: Features) -> List<Draft> {
  forms = features.all.map(feature => Form.change(feature)) + [:new_outside, :new_inside]
  forms.filter_map(form => {
    typed = try @held.get(form)
    feature = Feature { ..typed, name: unicode.trim(typed.name) }
    is_untouched = if form is :change(saved) { feature == saved } else { feature.name.is_blank() }
    if is_untouched { none } else { Draft { form, feature } }
  })
}

pub fn choose_side(side: Side) {
  edit draft = @held[:new_outside]
  if draft.place is :outside(_, spot) { draft.place = :outside(side, spot) }
}

pub fn open_change(feature: Feature, draft: Feature) { @held[:change(feature)] = draft }

// A change closes. A new feature's form is emptied, but keeps its place for the next.
pub fn finish(form: Form) {
  if form is :change(_) {
    _ = @held.swap_remove(form)
  } else {
    @held[form] = Feature { name: "", place: @held[form].place }
  }
}

// A change closes when its feature changes or goes, so that it can't save an outdated copy.
pub fn close_outdated(features: Features) {
  @held.retain((form, _) => form is not :change(feature) or features.all.has(feature))
}

pub fn clear() { @held = blank_forms() }

// `features` are the job's, and `children` has the form's buttons.
pub view DraftForm(form: Form, features: Features, on.save: Feature, children: view()) {
  <FeatureForm
    draft={edit @held[form]}
    features={features}
    id={form.field_id()}
    label={if form is :change(_) { "Name" } else { "New feature" }}
    on.save={on.save(value)}
  >
    children()
  </FeatureForm>
}
