// The thumbnail sketch on each card of the board.
import ../rules/figures { View }
import ../rules/job { Job }
import ../rules/plan { Plan }
import ./markings
import ./numerals
import ./scenes { scene_of }
import ./sketch { Sketch }

// The view may be one that the plan leaves out, and then it has only its parts and their numerals.
pub fn sketch_of(job: Job, plan: Plan, view: View) -> Sketch {
  scene = scene_of(job, view)
  var sketch = take scene.sketch

  broken = plan.in_broken_lines(job.features.all, view)
  for glyph in scene.glyphs {
    motion = glyph.feature.motion else continue
    if view is :moved(_) or broken.has(glyph.feature) { glyph.draw_moved(edit sketch, motion) }
  }

  if plan.figures.all.first_where(it => it.view == view) is some(figure) {
    markings.mark_children(edit sketch, job, plan.figures, figure)
  }

  // The numerals are written last, so that they keep clear of the markings' labels.
  numerals.write_apart(edit sketch, scene.glyphs)
  sketch
}
