// The figures and the views that were left out, laid out around the box.
import ../desk
import ../drawing/sheets { sketch_of }
import ../drawing/sketch { sheet_height, sheet_width }
import ../rules/captions
import ../rules/figures { View }
import ./box_view { TurningBox }
import ./lines { Hatching, Lines }
import ./turntable

const sheet_box = "{-sheet_width / 2} {-sheet_height / 2} {sheet_width} {sheet_height}"

pub view Board() {
  <section class="board" aria-label="The views around the box">
    <Hatching/>
    <div class="middle">
      <h2 aria-live="polite">{desk.plan.figures.all.size.with_noun("figure", "figures")}</h2>
      <TurningBox/>
    </div>
    for figure in desk.plan.figures.all {
      <Tile
        subject={figure.view}
        heading="FIG. {figure.number}"
        note={captions.title(figure.view)}
      />
    }
    for omission in desk.plan.omissions {
      <Tile
        subject={:outside(omission.side)}
        heading="No {omission.side.label} view"
        note={captions.short_reason(desk.plan, omission)}
      />
    }
  </section>
}

view Tile(subject: View, heading: Str, note: Str) {
  // In the markup, this would be worked out again whenever a card is picked.
  live sketch = sketch_of(desk.job, desk.plan, subject)

  <button
    class="plain tile"
    class.left-out={not desk.plan.figures.has(subject)}
    aria-pressed={turntable.picked == subject}
    on.click={turntable.toggle(subject)}
  >
    <svg viewBox={sheet_box} aria-hidden="true"><Lines sketch={@sketch}/></svg>
    <span class="legend"><b>{heading}</b>" "<span>{note}</span></span>
  </button>
}
