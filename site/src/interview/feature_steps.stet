// The questions about what's on each side, and what's inside.
import ../board/turntable
import ../desk
import ../rules/box { Cell, Side, Spot }
import ../rules/features { Feature }
import ../rules/wording { capitalized }
import ./feature_rows { FeatureRows }

const blank_outside = Feature { name: "", place: :outside(:front, Spot { column: 1, row: 1 }) }
const blank_inside = Feature { name: "", place: :inside(Cell { across: 1, down: 1, back: 1 }) }

// These are kept here, so that a half-filled form is still there after a look at another step.
var side = Side.front
pub var outside_draft = blank_outside
pub var inside_draft = blank_inside

pub fn clear_drafts() {
  @side = :front
  @outside_draft = blank_outside
  @inside_draft = blank_inside
}

pub fn go_to_side(next: Side) {
  @side = next
  if @outside_draft.place is :outside(_, spot) { @outside_draft.place = :outside(next, spot) }
  turntable.pick(:outside(next))
}

pub view SidesStep() {
  <div class="side-picker" role="group" aria-label="Side">
    for choice in Side.all {
      count = desk.job.features.on(choice).size
      <button
        aria-label={capitalized(choice.name)}
        aria-pressed={choice == @side}
        on.click={go_to_side(choice)}
      >
        "{capitalized(choice.name)} "
        <small>
          if count == 0 { "plain" } else { "{count}" }
        </small>
      </button>
    }
  </div>
  <FeatureRows
    listed={desk.job.features.on(@side)}
    empty="Nothing is on the {@side.label} yet."
    draft={edit @outside_draft}
  />
}

pub view InsideStep() {
  <FeatureRows
    listed={desk.job.features.all.filter(feature => feature.is_hidden())}
    empty="Nothing is hidden, so there's no need for a cutaway."
    draft={edit @inside_draft}
  />
}
