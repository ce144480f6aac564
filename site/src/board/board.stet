// The figures and the views that were left out, laid out around the box.
import ../desk
import ../drawing/markings { marked_sketch }
import ../drawing/sheets { sketch_of }
import ../drawing/sketch { Sketch }
import ../rules/captions
import ../rules/figures { View }
import ./box_view { TurningBox }
import ./lines { Hatching, Lines }
import ./turntable

pub view Board() {
  <section class="board" aria-label="The views around the box">
    <Hatching/>
    <div class="middle">
      <h2 aria-live="polite">{desk.plan.figures.all.size.with_noun("figure", "figures")}</h2>
      <TurningBox/>
    </div>
    for figure in desk.plan.figures.all {
      <Tile
        subject={figure.view}
        heading="FIG. {figure.number}"
        note={captions.title(figure.view)}
        sketch={marked_sketch(desk.job, desk.plan, figure)}
      />
    }
    for omission in desk.plan.omissions {
      <Tile
        subject={:outside(omission.side)}
        heading="No {omission.side.label} view"
        note={captions.short_reason(desk.plan, omission)}
        sketch={sketch_of(desk.job, :outside(omission.side))}
      />
    }
  </section>
}

view Tile(subject: View, heading: Str, note: Str, sketch: Sketch) {
  <button
    class="plain tile"
    class.left-out={not desk.plan.figures.has(subject)}
    aria-pressed={turntable.picked == subject}
    on.click={turntable.toggle(subject)}
  >
    <svg viewBox="-100 -75 200 150" aria-hidden="true"><Lines sketch={sketch}/></svg>
    <span class="legend"><b>{heading}</b>" "<span>{note}</span></span>
  </button>
}
