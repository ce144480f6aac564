// A notice for each form that holds something that the figures don't count yet.
import ../desk
import ../interview/drafts { Draft }
import ../interview/interview
import ../rules/wording { capitalized, the }

live uncounted = drafts.unfinished(desk.job.features)

fn subject(draft: Draft) -> Text {
  :change(saved) = draft.form else return "the new feature “{draft.feature.name}”"
  "{the(saved.name)} {saved.numeral}"
}

fn notice(draft: Draft) -> Text {
  :change(saved) =
    draft.form else return "{capitalized(subject(draft))} hasn't been added, so it isn't counted."
  name = draft.feature.name
  new_name = if name.is_blank() or name == saved.name { "" } else { ", now “{name}”," }
  "The change to {subject(draft)}{new_name} hasn't been saved, so it isn't counted."
}

pub fn scroll_to_figure_list() {
  Window.scroll_to(if @uncounted.is_empty() { "captions-title" } else { "unfinished" })
}

pub view Unfinished() {
  if @uncounted.is_empty() { return }

  <div id="unfinished" class="unfinished screen-only">
    for i, draft in @uncounted key i {
      <div class="alert warning">
        <p>{notice(draft)}</p>
        <button
          class="small"
          aria-label="Return to the form for {subject(draft)}"
          on.click={interview.return_to(draft)}
        >
          "Return to the form"
        </button>
      </div>
    }
  </div>
}
