// Finds room on the sheet for each part's reference numeral, and joins the two with a leader line.
import ./glyphs { Glyph }
import ./sketch { Label, Sketch }
import ./space { Point }

// How far the middle of a numeral should be from a part, or from another's leader.
const clearance = 8.0

// The ways to move a numeral from its usual place, nearest first. Each is a turn about its part, in
// degrees, and a distance further out. The last would reach across the sheet.
const turns: List<F64> = List.filled_by(24, step => F64((step + 1) / 2 * [15, -15][step % 2]))

const moves: List<(F64, F64)> = List
  .filled_by(28, step => F64(step) * 8.0)
  .flat_map(further => turns.map(turn => (turn, further)))

// Where a part is on the paper, and which way its numeral usually lies.
data Part { middle: Point, reach: F64, direction: Point, numeral: Text }

fn Part.new(glyph: Glyph, sketch: Sketch) -> Part {
  Part {
    middle: glyph.on_paper(Point {}, sketch),
    reach: glyph.radius * sketch.scale,
    direction: glyph.outward(),
    numeral: "{glyph.feature.numeral}",
  }
}

fn Part.label(self, turn: F64 = 0.0, further: F64 = 0.0) -> Label {
  at = @middle.plus(@direction.turned(turn), times: @reach + 12.0 + further)
  Label { ink: :numeral, at, text: @numeral }
}

// The labels that the sketch already has stay where they are. Once the sheet is full, the rest of
// the numerals go in their usual places, even if those are taken.
pub fn write_apart(edit sketch: Sketch, glyphs: [Glyph]) {
  parts = glyphs.map(glyph => Part(glyph, sketch))
  var numerals = List<Label>(), is_full = false
  for part in parts {
    found = if is_full { none } else { find_room(part, parts, numerals, sketch.labels) }
    is_full = found is none
    numerals.push(found else part.label())
  }

  write(edit sketch, glyphs, numerals)
}

// On a box that's turning, numerals that made way for each other would jump about.
pub fn write_in_usual_places(edit sketch: Sketch, glyphs: [Glyph]) {
  write(edit sketch, glyphs, glyphs.map(glyph => Part(glyph, sketch).label()))
}

// The nearest free place that hides no part and crosses no leader. Failing that, it's the nearest
// that hides no part, or else the nearest. `numerals` are those of the parts before this one.
fn find_room(part: Part, parts: [Part], numerals: [Label], marks: [Label]) -> Label? {
  var crossed: Label? = none, hiding: Label? = none
  for (turn, further) in moves {
    label = part.label(turn: turn, further: further)
    if label.on_sheet() != label.at or label.touches(numerals) or label.touches(marks) { continue }
    if parts.any(other => label.at.distance_to(other.middle) < other.reach + clearance) {
      hiding = hiding else label
    } else if crosses(part, label.at, parts, numerals, marks) {
      crossed = crossed else label
    } else {
      return label
    }
  }

  if crossed is none { hiding } else { crossed }
}

// Whether a numeral here would be on another's leader, or its own would run under a label.
fn crosses(part: Part, at: Point, parts: [Part], numerals: [Label], marks: [Label]) -> Bool {
  for i, other in numerals {
    if at.distance_to_line(parts[i].middle, other.at) < clearance { return true }
    if other.at.distance_to_line(part.middle, at) < clearance { return true }
  }

  marks.any(mark => mark.at.distance_to_line(part.middle, at) < clearance)
}

fn write(edit sketch: Sketch, glyphs: [Glyph], numerals: [Label]) {
  for i, numeral in numerals {
    start = glyphs[i].point_near(numeral.at, sketch)
    sketch.draw(:leader, [start, numeral.at.toward(start, 7.0 / numeral.at.distance_to(start))])
  }

  sketch.labels = numerals + sketch.labels
}
