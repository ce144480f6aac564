// Chooses the lean set's outside figures, by trying every way to do it.
import ./box { Corner, Side }
import ./figures { FigureList, View }
import ./job { Job }
import ./sides { has_features, is_disputed }

// Some of the six sides, as the sum of their weights.
type SideSet = Int where 0 <= it < 64

// Each side outweighs all the later ones together. So of two sets, the heavier has the earliest
// side that the other lacks.
table weight(side: Side) -> Int {
  :front  => 32
  :rear   => 16
  :right  => 8
  :left   => 4
  :top    => 2
  :bottom => 1
}

// The outside figures after FIG. 1. The second perspective is from the opposite corner.
pub data Outsides { sides: SideSet, has_second: Bool }

pub fn Outsides.keeps(self, side: Side) -> Bool { @sides / weight(side) % 2 == 1 }

fn Outsides.count(self) -> Int { Side.all.count(side => @keeps(side)) + Int(@has_second) }

// The lowest is the best.
fn Outsides.rank(self) -> (Int, Int, Int) { (@count(), Int(@has_second), -@sides) }

// What any choice has to do. `unfaced` has the sides with features that FIG. 1 doesn't face.
data Needs { allowed: List<Side>, required: List<Side>, unfaced: List<Side>, children: List<View> }

fn Needs.are_met_by(self, choice: Outsides) -> Bool {
  Side.all.all(side => @allowed.has(side) or not choice.keeps(side))
    and @required.all(side => choice.keeps(side))
    and (choice.has_second or @unfaced.all(side => choice.keeps(side)))
    and @children.all(view => has_a_side(view, choice))
}

fn has_a_side(view: View, choice: Outsides) -> Bool {
  match view {
    :cutaway(plane) => Side.all.any(side => choice.keeps(side) and plane.crosses(side))
    :moved(:side(side)) | :enlarged(:side(side), _) => choice.keeps(side)
    else => true
  }
}

// `children` has the cutaway, moved and enlarged views that stay, and `corner` is FIG. 1's.
pub fn choose_outsides(job: Job, full: FigureList, corner: Corner, children: [View]) -> Outsides {
  allowed = Side.all.filter(side => full.has(:outside(side)))

  // Comparing sides is slow, and if the full set has left out either, they aren't in dispute.
  required = allowed.filter(
    side => job.requested.has(side) or (allowed.has(side.opposite()) and is_disputed(job, side))
  )

  needs = Needs {
    allowed,
    required,
    unfaced: Side.all.filter(side => has_features(job, side) and not corner.faces(side)),
    children,
  }

  var best = Outsides { sides: allowed.sum(weight), has_second: false }
  for code in 0..128 {
    choice = Outsides { sides: code % 64, has_second: code >= 64 }
    if choice.rank() < best.rank() and needs.are_met_by(choice) { best = choice }
  }

  best
}
