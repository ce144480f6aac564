// All the answers that the interview collects about one invention.
import json { Json }
import ./box { Axis, Corner, Side }
import ./features { Features }
import ./symmetry { Likeness }

// Lengths are only relative, and their range keeps every side large enough to label.
pub type Length = Int where 4 <= it <= 10

// What's known about two opposite sides: how far apart they are, and whether they're said to match.
pub data Pair { distance: Length = 8, likeness: Likeness? = none }

// `requested` has the sides to draw even if they could be left out, and `is_lean` chooses the
// lean set of figures over the full one. `corner` is FIG. 1's, or none for Automatic.
pub data Job {
  title: Text,
  features: Features,
  depth: Pair = Pair {},
  width: Pair = Pair {},
  height: Pair = Pair {},
  requested: List<Side> = [],
  is_lean: Bool = false,
  corner: Corner? = none,
}

pub Pair is Json
pub Job is Json

pub fn Job.new() -> Job { Job { title: "", features: Features() } }

pub fn Job.pair(self, axis: Axis) -> edit Pair {
  match axis {
    :depth => @depth
    :width => @width
    :height => @height
  }
}
