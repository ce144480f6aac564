// The box in the middle of the board, which can be turned by dragging it.
import ../desk
import ../drawing/model { model_sketch }
import ../rules/captions
import ./lines { Lines }
import ./turntable

live explanation =
  explain_pick() else "Drag the box to turn it, or pick a view to see where it's taken."

fn explain_pick() -> Text? {
  picked = try turntable.picked
  if desk.plan.figures.all.first_where(it => it.view == picked) is some(figure) {
    return captions.caption(desk.job, desk.plan, figure)
  }

  captions.reason(desk.plan, try desk.plan.omissions.first_where(it => picked == :outside(it.side)))
}

pub view TurningBox() {
  var is_held = false
  live sketch =
    model_sketch(desk.job, desk.plan.figures, turntable.camera, turntable.picked?.surface())

  <svg
    viewBox="-90 -74 180 148"
    role="img"
    aria-label="The box"
    class.held={@is_held}
    on.pointerdown={@is_held = event.button == 0}
    on.pointermove={if @is_held { turntable.drag(event.dx, event.dy) }}
    on.pointerup={@is_held = false}
    on.pointercancel={@is_held = false}
  >
    <Lines sketch={@sketch}/>
  </svg>
  <p class="explanation" aria-live="polite">{@explanation}</p>
}
