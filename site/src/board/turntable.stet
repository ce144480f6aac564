// Which view has been picked, and which way the box is turned.
import ../desk
import ../drawing/space { Camera }
import ../rules/figures { View }

const turn_milliseconds = 450.0

pub var camera = Camera.at(:front_top_right)
var wanted: View? = none

// An answer can take away the figure that was picked, but a side can be looked at even if it's left
// out.
pub live picked: View? = if @wanted is some(subject)
    and (subject is :outside(_) or desk.plan.figures.has(subject)) {
  subject
} else {
  none
}

pub fn pick(subject: View) {
  @wanted = subject
  turn_to(camera_for(subject))
}

pub fn toggle(subject: View) {
  if @picked == subject { let_go() } else { pick(subject) }
}

pub fn let_go() {
  @wanted = none
  turn_to(Camera.at(:front_top_right))
}

// `x` and `y` are how far the pointer has moved, in pixels.
pub fn drag(x: F64, y: F64) {
  turn_to.stop()
  @camera = Camera {
    yaw: @camera.yaw - x / 2.0,
    pitch: (@camera.pitch + y / 2.0).clamp(-85.0, 85.0),
  }
}

// The camera stands a little off square, so that the box still looks solid.
fn camera_for(subject: View) -> Camera {
  if subject is :perspective(corner) { return Camera.at(corner) }
  surface = subject.surface() else panic("every view but a perspective is of one surface")
  square_on = Camera.facing(surface.seen_from())
  Camera { yaw: square_on.yaw + 20.0, pitch: (square_on.pitch + 16.0).clamp(-62.0, 62.0) }
}

action turn_to(target: Camera) {
  restart if running

  if Window.matches_media("(prefers-reduced-motion: reduce)") {
    @camera = target
    return
  }

  from = @camera
  began = await Window.next_frame()
  loop {
    now = await Window.next_frame()
    remaining = 1.0 - min((now - began) / turn_milliseconds, 1.0)
    @camera = from.toward(target, 1.0 - remaining * remaining * remaining)
    if remaining <= 0.0 { return }
  }
}
