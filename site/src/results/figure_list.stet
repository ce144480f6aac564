// The numbered figures with their captions, and the views that were left out.
import icons { Icon }
import widgets/toasts
import ../desk
import ../rules/captions
import ../rules/figures { Figure }
import ./printer { Printer }

action copy_list() {
  skip if running

  if await Clipboard.write(captions.as_text(desk.job, desk.plan)) {
    toasts.show("The figure list has been copied.", kind: :success)
  } else {
    toasts.show("This browser wouldn't copy it. Select the text instead.", kind: :error)
  }
}

pub view Captions() {
  <section aria-labelledby="captions-title">
    <header>
      <h2 id="captions-title">"Figure list"</h2>
      <div class="row">
        <button class="small" on.click={copy_list()}>
          <Icon name={icons.copy_icon}/>"Copy as text"
        </button>
        <button class="small" on.click={Printer.print()}>
          <Icon name={icons.printer}/>"Print"
        </button>
      </div>
    </header>
    <ol>
      for figure in desk.plan.figures.all { <Entry figure={figure}/> }
    </ol>
  </section>
}

view Entry(figure: Figure) {
  <li>
    <div>
      <p class="caption">{captions.caption(desk.job, desk.plan, figure)}</p>
      <p class="shown">
        for feature in desk.job.features.all if figure.view.shows(feature) {
          <span><b>"{feature.numeral}"</b>" "<bdi>{feature.name}</bdi></span>" "
        }
      </p>
      if captions.remark(desk.job, desk.plan, figure) is some(remark) {
        <p class="remark">{remark}</p>
      }
    </div>
    if figure.view is :outside(side) and desk.job.requested.has(side) {
      <button
        class="small ghost"
        aria-label="Only if needed: {side.label}"
        on.click={desk.set_requested(side, false)}
      >
        "Only if needed"
      </button>
    }
  </li>
}

pub view LeftOut() {
  <section aria-labelledby="left-out-title">
    <header><h2 id="left-out-title">"Views left out"</h2></header>
    if desk.plan.omissions.is_empty() { <p class="muted">"All six sides are drawn."</p> }
    <ul tabindex="-1">
      for omission in desk.plan.omissions {
        <li>
          <p class="reason">{captions.reason(desk.plan, omission)}</p>
          <button
            class="small"
            aria-label="Draw anyway: {omission.side.label}"
            on.click={desk.set_requested(omission.side, true)}
          >
            "Draw anyway"
          </button>
        </li>
      }
    </ul>
  </section>
}
