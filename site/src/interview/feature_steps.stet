// The questions about what's on each side, and what's inside.
import ../board/turntable
import ../desk
import ../rules/box { Side }
import ../rules/wording { capitalized }
import ./drafts
import ./feature_rows { FeatureRows }

pub fn go_to_side(next: Side) {
  drafts.choose_side(next)
  turntable.pick(:outside(next))
}

pub view SidesStep() {
  <div class="side-picker" role="group" aria-label="Side">
    for choice in Side.all {
      count = desk.job.features.on(choice).size
      <button
        aria-label={capitalized(choice.name)}
        aria-pressed={choice == drafts.chosen_side}
        on.click={go_to_side(choice)}
      >
        "{capitalized(choice.name)} "
        <small>
          if count == 0 { "plain" } else { "{count}" }
        </small>
      </button>
    }
  </div>
  <FeatureRows
    listed={desk.job.features.on(drafts.chosen_side)}
    empty="Nothing is on the {drafts.chosen_side.label} yet."
    form={:new_outside}
  />
}

pub view InsideStep() {
  <FeatureRows
    listed={desk.job.features.all.filter(feature => feature.is_hidden())}
    empty="Nothing is hidden, so there's no need for a cutaway."
    form={:new_inside}
  />
}
