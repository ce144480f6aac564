// The question of which sides are alike, with whatever speaks against each answer.
import icons { Icon }
import ../desk
import ../rules/box { Axis }
import ../rules/features { Feature }
import ../rules/symmetry { Likeness, give_partner, is_across, near_miss, partner_place, unmatched }
import ../rules/wording { capitalized, likeness_name, pair_name, place_name, the }

const answers: List<Likeness?> = [none, Likeness.mirrored, Likeness.identical]

pub view MatchesStep() {
  for axis in Axis.all {
    said = desk.job.pair(axis).likeness
    <div class="pair">
      <h3>{capitalized(pair_name(axis))}</h3>
      <div class="segmented" role="group" aria-label={capitalized(pair_name(axis))}>
        for i, answer in answers key i {
          name = if answer is some(likeness) { likeness_name(likeness) } else { "different" }
          <button
            aria-label="The {pair_name(axis)} are {name}"
            aria-pressed={said == answer}
            on.click={desk.change(job => job.pair(axis).likeness = answer)}
          >
            {capitalized(name)}
          </button>
        }
      </div>
      if said is some(likeness) { <Verdict axis={axis} likeness={likeness}/> }
    </div>
  }
}

view Verdict(axis: Axis, likeness: Likeness) {
  live strays = unmatched(desk.job.features.all, axis, likeness)

  <div class="verdict" aria-live="polite" tabindex="-1">
    if not desk.job.features.all.any(feature => is_across(feature, axis)) {
      <p class="muted">"Both are plain, so there's nothing to compare."</p>
    } else if @strays.is_empty() {
      <p class="success"><Icon name={icons.check}/>"Every feature has a partner."</p>
    }
    for stray in @strays { <Stray feature={stray} likeness={likeness}/> }
  </div>
}

view Stray(feature: Feature, likeness: Likeness) {
  fn mend() {
    desk.change(job => give_partner(edit job.features, feature, likeness))
  }

  :outside(side, _) = feature.place else return
  wanted = partner_place(feature.place, likeness) else return

  <div class="stray">
    <p>
      "{capitalized(the(feature.name))} {feature.numeral} on the {side.label} has no partner. "
      "It needs one on the {place_name(wanted)}."
    </p>
    <button class="small" on.click={mend()}>
      if near_miss(desk.job.features.all, feature, likeness) is some(other) {
        "Make {other.numeral} match {feature.numeral}"
      } else {
        "Add a partner for {feature.numeral}"
      }
    </button>
  </div>
}
