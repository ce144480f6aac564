// What a parent figure shows of the figures that are taken from it: a section line for each
// cutaway, and a circle round each area that's enlarged.
import ../rules/areas { area_letters }
import ../rules/figures { Figure, FigureList }
import ../rules/job { Job }
import ./glyphs { middle_on, room_on }
import ./sketch { Sketch, arc }
import ./space { Panel, Point, size_of }

pub fn mark_children(edit sketch: Sketch, job: Job, figures: FigureList, figure: Figure) {
  size = size_of(job)
  for child in figures.all {
    if child.parent != figure.number { continue }
    if child.view is :cutaway(plane) and figure.view is :outside(side) {
      mark_section(edit sketch, Panel(:side(side), size), Panel(:cut(plane), size), child.number)
    }

    if child.view is :enlarged(surface, place) {
      panel = Panel(surface, size)
      mark_area(edit sketch, panel, middle_on(panel, place), area_letters(figures, child))
    }
  }
}

// The arrows at the ends of the line point the way that the cutaway looks.
fn mark_section(edit sketch: Sketch, side: Panel, cut: Panel, number: Int) {
  sight = Point {}.plus(sketch.camera.flatten(cut.camera().outward()), times: -1.0)
  along = Point(sight.y, sight.x)
  reach = (along.x.abs() * side.width + along.y.abs() * side.height) * sketch.scale / 2.0 + 11.0
  middle = sketch.on_paper(cut.middle)
  ends = [-reach, reach].map(far => middle.plus(along, times: far))

  sketch.draw(:marking, ends)
  for end in ends {
    (neck, tip) = (end.plus(sight, times: 7.0), end.plus(sight, times: 12.0))
    sketch.draw(:arrow, [
      end,
      tip,
      neck.plus(along, times: 2.2),
      neck.plus(along, times: -2.2),
      tip,
    ])
  }

  // The number goes beyond each end, since there's no room between two cuts on a thin box.
  for way in [-1.0, 1.0] {
    sketch.write(:marking, middle.plus(along, times: way * (reach + 10.0)), "{number}")
  }
}

fn mark_area(edit sketch: Sketch, panel: Panel, middle: Point, letters: Str) {
  center = sketch.on_paper(panel.locate(middle))
  radius = room_on(panel) * sketch.scale / 2.0
  sketch.draw(:marking, arc(center, radius))

  // Neighboring circles touch, so the letters go in the corner that this one leaves free. On a
  // narrow panel they'd run into their neighbors', so the middle column's go on a line above the
  // others.
  var down = 0.9 * radius
  if radius < 12.0 and panel.width < panel.height {
    down = panel.height * sketch.scale / if middle.x == 0.0 { -12.0 } else { 12.0 }
  }

  sketch.write(:marking, center.plus(Point(-0.9 * radius, down)), letters)
}
