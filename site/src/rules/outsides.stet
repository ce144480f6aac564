// Chooses the lean set's outside figures, by trying every way to do it.
import ./box { Corner, Side }
import ./figures { FigureList, View }
import ./job { Job }
import ./meanings {
  faces, has_its_side, has_to_stay, is_false_twin, is_plain, sides_of, suffice_for_lean_set,
}
import ./sides { has_features, is_disputed }

part lemmas/outsides

// Each of the six sides is either in a set or out of it.
const side_set_count = 1 << 6

// Some of the six sides, as the sum of their weights.
type SideSet = Int where 0 <= it < side_set_count

// Each side outweighs all the later ones together. So of two sets, the heavier has the earliest
// side that the other lacks.
table weight(side: Side) -> Int {
  :front  => 32
  :rear   => 16
  :right  => 8
  :left   => 4
  :top    => 2
  :bottom => 1
}

// The outside figures after FIG. 1. The second perspective is from the opposite corner.
pub data Outsides { sides: SideSet, has_second: Bool }

pub fn Outsides.keeps(self, side: Side) -> Bool { @sides / weight(side) % 2 == 1 }

pub fn Outsides.kept(self) -> List<Side> {
  claim every side: Side { result.has(side) == @keeps(side) }

  Side.all.filter(side => @keeps(side))
}

pub fn Outsides.count(self) -> Int { Side.all.count(side => @keeps(side)) + Int(@has_second) }

// The lowest is the best.
fn Outsides.rank(self) -> (Int, Int, Int) { (@count(), Int(@has_second), -@sides) }

// What any choice has to do. `unfaced` has the sides with features that FIG. 1 doesn't face.
data Needs { allowed: List<Side>, required: List<Side>, unfaced: List<Side>, children: List<View> }

fn Needs.are_met_by(self, choice: Outsides) -> Bool {
  Side.all.all(side => @allowed.has(side) or not choice.keeps(side))
    and @required.all(side => choice.keeps(side))
    and (choice.has_second or @unfaced.all(side => choice.keeps(side)))
    and @children.all(view => has_a_side(view, choice))
}

fn has_a_side(view: View, choice: Outsides) -> Bool {
  claim result == has_its_side(view, choice.kept())

  match view {
    :cutaway(plane) => Side.all.any(side => choice.keeps(side) and plane.crosses(side))
    :moved(:side(side)) | :enlarged(:side(side), _) => choice.keeps(side)
    else => true
  }
}

// `children` has the cutaway, moved and enlarged views that stay, and `corner` is FIG. 1's.
pub fn choose_outsides(job: Job, full: FigureList, corner: Corner, children: [View]) -> Outsides {
  proved require full.all.size >= 1 and full.all[0].view == :perspective(corner)
  proved require every view: View { children.has(view) == has_to_stay(job, full, view) }
  proved require every side: Side {
    if job.requested.has(side) or is_false_twin(job, side) { full.has(:outside(side)) }
  }

  proved require every side: Side {
    is_plain(job, side) or full.has(:outside(side)) or faces(full.all[0].view, side)
  }

  claim suffice_for_lean_set(job, full, result.kept(), result.has_second)
  claim result.count() <= sides_of(full).size
  claim every sides: List<Side> {
    every has_second: Bool {
      if suffice_for_lean_set(job, full, sides, has_second) {
        result.count() <= sides.size + Int(has_second)
      }
    }
  }

  needs = needs_of(job, full, corner, children)
  prove every choice: Outsides {
    needs.are_met_by(choice) == suffice_for_lean_set(job, full, choice.kept(), choice.has_second)
  } by {
    meets_the_needs(job, full, needs, choice, choice.kept())
  }

  start = keeping(needs.allowed, false)
  proof parents_are_drawn(full)
  prove every view in children { has_its_side(view, start.kept()) }
  prove needs.are_met_by(start)
  prove start.count() <= sides_of(full).size
  best = best_choice(needs, start)
  prove every sides: List<Side> {
    every has_second: Bool {
      if suffice_for_lean_set(job, full, sides, has_second) {
        best.count() <= sides.size + Int(has_second)
      }
    }
  } by {
    meets_the_needs(job, full, needs, keeping(sides, has_second), sides)
  }

  best
}

fn needs_of(job: Job, full: FigureList, corner: Corner, children: [View]) -> Needs {
  proved require full.all.size >= 1 and full.all[0].view == :perspective(corner)
  proved require every view: View { children.has(view) == has_to_stay(job, full, view) }
  proved require every side: Side {
    if job.requested.has(side) or is_false_twin(job, side) { full.has(:outside(side)) }
  }

  claim are_the_needs(job, full, result) and result.children == children
  claim result.allowed.size == sides_of(full).size

  allowed = Side.all.filter(side => full.has(:outside(side)))
  required = Side.all.filter(side => is_insisted_on(job, full, side))
  unfaced = Side.all.filter(side => has_features(job, side) and not corner.faces(side))
  prove every side: Side { allowed.has(side) == full.has(:outside(side)) }
  prove every side: Side { required.has(side) == is_insisted_on(job, full, side) }
  prove every side: Side {
    unfaced.has(side) == (has_features(job, side) and not corner.faces(side))
  }

  prove every side: Side { corner.faces(side) == faces(full.all[0].view, side) }
  prove every side: Side {
    is_false_twin(job, side) == is_false_twin(job, side.opposite())
  }

  prove every side: Side {
    required.has(side) == (job.requested.has(side) or is_false_twin(job, side))
  }

  Needs { allowed, required, unfaced, children }
}

// Comparing sides is slow, and if the full set has left out either, they aren't in dispute.
fn is_insisted_on(job: Job, full: FigureList, side: Side) -> Bool {
  job.requested.has(side)
    or (full.has(:outside(side)) and full.has(:outside(side.opposite())) and is_disputed(job, side))
}

fn keeping(sides: [Side], has_second: Bool) -> Outsides {
  claim every side: Side { result.keeps(side) == sides.has(side) }
  claim result.has_second == has_second and result.count() <= sides.size + Int(has_second)

  Outsides {
    sides: Side.all.sum(side => if sides.has(side) { weight(side) } else { 0 }),
    has_second,
  }
}

// Tries every set of sides, with the second perspective and without it.
fn best_choice(needs: Needs, start: Outsides) -> Outsides {
  proved require needs.are_met_by(start)

  claim needs.are_met_by(result)
  claim every other: Outsides {
    if needs.are_met_by(other) { result.count() <= other.count() }
  }

  var best = start
  for sides in 0..side_set_count {
    invariant every other: Outsides {
      if other.sides < sides and needs.are_met_by(other) { best.count() <= other.count() }
    }

    for has_second in [false, true] {
      choice = Outsides { sides, has_second }
      if choice.rank() < best.rank() and needs.are_met_by(choice) { best = choice }
    }
  }

  best
}
