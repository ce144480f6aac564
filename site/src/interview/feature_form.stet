// The form that describes one feature, whether it's new or being changed.
import unicode
import ../rules/box { Cell, Place, all_spots, thirds }
import ../rules/features { Feature, Features, Shape }
import ../rules/intake { is_name }
import ../rules/wording { layer_names, place_name }

// `features` are the job's, whose places are marked as taken. `id` is that of the name's field, and
// `children` has the form's buttons.
pub view FeatureForm(
  edit draft: Feature,
  features: Features,
  id: HtmlName,
  label: Str,
  on.save: Feature,
  children: view(),
) {
  var is_unnamed = false

  fn submit() {
    name = unicode.trim(@draft.name)
    @is_unnamed = not is_name(name)
    if not @is_unnamed { on.save(Feature { ..@draft, name }) }
  }

  <form on.submit={submit()}>
    <label class="name">
      {label}
      <input
        id={id}
        value={edit @draft.name}
        placeholder={if @draft.is_hidden() { "e.g. return spring" } else { "e.g. power switch" }}
        autocapitalize="none"
        autocomplete="off"
      />
    </label>
    if @is_unnamed and not is_name(unicode.trim(@draft.name)) {
      <p class="danger" role="alert">"Give it a name, for the captions to use."</p>
    }
    <fieldset class="where" aria-label="Where it is">
      match @draft.place {
        :outside(side, _) => <Grid
          heading="Where it is"
          places={all_spots.map(spot => Place.outside(side, spot))}
          features={features}
          chosen={edit @draft.place}
        />
        :inside(_) => for back in thirds {
          <Grid
            heading={wording.capitalized(layer_names[back])}
            places={all_spots.map(spot => Place.inside(Cell {
              across: spot.column,
              down: spot.row,
              back,
            }))}
            features={features}
            chosen={edit @draft.place}
          />
        }
      }
    </fieldset>
    <div class="looks">
      <label>
        "Outline"
        <select value={edit @draft.shape}>
          for shape in Shape.all { <option value={shape.name}>{shape.label}</option> }
        </select>
      </label>
      <label><input type="checkbox" checked={edit @draft.is_small}/>"Tiny, so enlarge it"</label>
    </div>
    <div class="finish"><small>{bearings(@draft.place)}</small>children()</div>
  </form>
}

fn bearings(place: Place) -> Text {
  :outside(side, _) = place else return "Each third is seen from the front."
  match side {
    :front | :rear => "Seen as you face the {side.label}."
    :right => "The front is at the left edge."
    :left => "The front is at the right edge."
    :top => "The front is at the lower edge."
    :bottom => "The front is at the upper edge."
  }
}

view Grid(heading: Str, places: [Place], features: Features, edit chosen: Place) {
  <div>
    <span class="heading">{heading}</span>
    <div class="grid">
      for i, place in places key i {
        <input
          type="radio"
          name="place"
          aria-label={place_name(place)}
          class.occupied={not features.at(place).is_empty()}
          checked={@chosen == place}
          on.change={@chosen = place}
        />
      }
    </div>
  </div>
}
