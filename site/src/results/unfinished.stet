// A notice for each form that holds something that the figures don't count yet.
import unicode
import ../desk
import ../interview/changes
import ../interview/feature_rows { new_feature_id }
import ../interview/feature_steps
import ../interview/interview
import ../rules/box { Place }
import ../rules/features { Feature }
import ../rules/wording { capitalized, the }

// `field` is the id of the form's first field.
data Notice { subject: Text, words: Text, place: Place, field: HtmlName }

live notices = desk.job.features.all.filter_map(feature => change_notice(feature))
  + [feature_steps.outside_draft, feature_steps.inside_draft].filter_map(it => new_notice(it))

fn change_notice(feature: Feature) -> Notice? {
  name = (try changes.unsaved(feature)).name
  subject = "{the(feature.name)} {feature.numeral}"
  new_name = if name.is_blank() or name == feature.name { "" } else { ", now “{name}”," }
  words = "The change to {subject}{new_name} hasn't been saved, so it isn't counted."
  Notice { subject, words, place: feature.place, field: changes.field_id(feature) }
}

fn new_notice(draft: Feature) -> Notice? {
  name = unicode.trim(draft.name)
  if name.is_blank() { return none }
  subject = "the new feature “{name}”"
  words = "{capitalized(subject)} hasn't been added, so it isn't counted."
  Notice { subject, words, place: draft.place, field: new_feature_id }
}

pub fn scroll_to_figure_list() {
  Window.scroll_to(if @notices.is_empty() { "captions-title" } else { "unfinished" })
}

pub view Unfinished() {
  if @notices.is_empty() { return }

  <div id="unfinished" class="unfinished screen-only">
    for i, notice in @notices key i {
      <div class="alert warning">
        <p>{notice.words}</p>
        <button
          class="small"
          aria-label="Return to the form for {notice.subject}"
          on.click={interview.return_to(notice.place, notice.field)}
        >
          "Return to the form"
        </button>
      </div>
    }
  </div>
}
