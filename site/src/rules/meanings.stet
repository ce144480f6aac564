// What the words in the claims mean. These call none of the code that plans the figures, so that a
// slip there can't change them too.
import unicode
import ./box { Cell, Corner, Place, Plane, Side }
import ./features { Feature }
import ./figures { Figure, FigureList, Surface, View }
import ./job { Job }
import ./symmetry { Likeness }

// A figure shows what's on a side that it faces, or in a place that it cuts through.
pub spec fn is_visible(feature: Feature, view: View) -> Bool {
  match view {
    :perspective(corner) => feature.place is :outside(side, _) and meets_at(side, corner)
    :outside(side) => lies_on(feature, side)
    :cutaway(plane) => lies_in(feature, plane)
    :moved(surface) => is_part_of(feature, surface)
    :enlarged(surface, place) => is_part_of(feature, surface) and feature.place == place
  }
}

pub spec fn lies_on(feature: Feature, side: Side) -> Bool {
  feature.place is :outside(own, _) and own == side
}

pub spec fn lies_in(feature: Feature, plane: Plane) -> Bool {
  :inside(cell) = feature.place else return false
  match plane.axis {
    :depth => cell.back == plane.level
    :width => cell.across == plane.level
    :height => cell.down == plane.level
  }
}

pub spec fn is_part_of(feature: Feature, surface: Surface) -> Bool {
  match surface {
    :side(side) => lies_on(feature, side)
    :cut(plane) => lies_in(feature, plane)
  }
}

spec fn meets_at(side: Side, corner: Corner) -> Bool {
  match side {
    :front => not corner.is_rear
    :rear => corner.is_rear
    :right => not corner.is_left
    :left => corner.is_left
    :top => not corner.is_bottom
    :bottom => corner.is_bottom
  }
}

pub spec fn corner_words(corner: Corner) -> Str {
  match corner {
    :front_top_right => "front, top and right side"
    :front_top_left => "front, top and left side"
    :front_bottom_right => "front, bottom and right side"
    :front_bottom_left => "front, bottom and left side"
    :rear_top_right => "rear, top and right side"
    :rear_top_left => "rear, top and left side"
    :rear_bottom_right => "rear, bottom and right side"
    :rear_bottom_left => "rear, bottom and left side"
  }
}

pub spec fn sees_edge_on(side: Side, plane: Plane) -> Bool {
  match plane.axis {
    :depth => side is :right | :left | :top | :bottom
    :width => side is :front | :rear | :top | :bottom
    :height => side is :front | :rear | :right | :left
  }
}

// A cutaway is marked on a side, and a moved or enlarged view redraws its own side or cut.
pub spec fn suits_as_parent(parent: View, child: View) -> Bool {
  match child {
    :perspective(_) | :outside(_) => false
    :cutaway(plane) => parent is :outside(side) and sees_edge_on(side, plane)
    :moved(:side(side)) | :enlarged(:side(side), _) => parent == :outside(side)
    :moved(:cut(plane)) | :enlarged(:cut(plane), _) => parent == :cutaway(plane)
  }
}

pub spec fn opposite_of(side: Side) -> Side {
  match side {
    :front => :rear
    :rear => :front
    :right => :left
    :left => :right
    :top => :bottom
    :bottom => :top
  }
}

pub spec fn is_plain(job: Job, side: Side) -> Bool {
  every feature in job.features.all { not lies_on(feature, side) }
}

// How a side is said to match its opposite.
pub spec fn said_of(job: Job, side: Side) -> Likeness? {
  match side {
    :front | :rear => job.depth.likeness
    :right | :left => job.width.likeness
    :top | :bottom => job.height.likeness
  }
}

// Whether a side really matches its opposite.
pub spec fn sides_match(features: [Feature], side: Side, likeness: Likeness) -> Bool {
  every feature in features {
    if lies_on(feature, side) or lies_on(feature, opposite_of(side)) {
      has_own_partner(features, feature, likeness)
    }
  }
}

// There are enough partners to go round, so two screws in one spot need two in the other.
pub spec fn has_own_partner(features: [Feature], feature: Feature, likeness: Likeness) -> Bool {
  partners = features.count(other => are_partners(feature, other, likeness))
  rivals = features.count(other => other.place == feature.place and are_alike(feature, other))
  partners >= 1 and partners >= rivals
}

pub spec fn are_partners(a: Feature, b: Feature, likeness: Likeness) -> Bool {
  face_each_other(a.place, b.place, likeness) and are_alike(a, b)
}

// Names are alike if they have the same words, whatever their case or the gaps between them.
spec fn are_alike(a: Feature, b: Feature) -> Bool {
  (a.shape, a.is_small, a.motion) == (b.shape, b.is_small, b.motion)
    and unicode.words(unicode.name_key(a.name)) == unicode.words(unicode.name_key(b.name))
}

// Mirror images are at the two ends of a pin that's pushed straight through the box.
pub spec fn face_each_other(a: Place, b: Place, likeness: Likeness) -> Bool {
  :outside(side, spot) = a else return false
  :outside(other_side, other_spot) = b else return false
  if other_side != opposite_of(side) { return false }
  if likeness == :identical { return spot == other_spot }
  every cell: Cell {
    (side.spot_of(cell) == spot) == (other_side.spot_of(cell) == other_spot)
  }
}

pub spec fn is_true_twin(job: Job, side: Side) -> Bool {
  said_of(job, side) is some(likeness) and sides_match(job.features.all, side, likeness)
}

pub spec fn is_false_twin(job: Job, side: Side) -> Bool {
  said_of(job, side) is some(likeness) and not sides_match(job.features.all, side, likeness)
}

// Whether a corner has been chosen for FIG. 1 from which this side can't be seen.
pub spec fn is_behind_chosen_corner(job: Job, side: Side) -> Bool {
  job.corner is some(corner) and not meets_at(side, corner)
}

// Whether some cutaway's section line can go on this side, and on no other that's drawn.
pub spec fn must_carry_a_line(figures: FigureList, side: Side) -> Bool {
  any plane: Plane {
    figures.has(:cutaway(plane)) and sees_edge_on(side, plane) and every other: Side {
      if figures.has(:outside(other)) and sees_edge_on(other, plane) { other == side }
    }
  }
}

// A feature is detailed where it is, unless its side is left out. Then its partner stands in.
pub spec fn stands_for(job: Job, figures: FigureList, drawn: Feature, feature: Feature) -> Bool {
  if feature.place is :outside(side, _) and not figures.has(:outside(side)) {
    said_of(job, side) is some(likeness) and are_partners(feature, drawn, likeness)
  } else {
    drawn == feature
  }
}

pub spec fn is_seen_square_on(figures: FigureList, feature: Feature) -> Bool {
  any view: View {
    view is :outside(_) | :cutaway(_) and figures.has(view) and is_visible(feature, view)
  }
}

pub spec fn is_drawn_moved(figures: FigureList, feature: Feature) -> Bool {
  any surface: Surface {
    figures.has(:moved(surface)) and is_part_of(feature, surface)
  }
}

// A part counts as like itself.
pub spec fn are_like_parts(a: Feature, b: Feature) -> Bool {
  are_alike(a, b) and (a.place is :inside(_)) == (b.place is :inside(_))
}

pub spec fn shows_the_like(features: [Feature], view: View, feature: Feature) -> Bool {
  any other in features { is_visible(other, view) and are_like_parts(other, feature) }
}

pub spec fn has_like_enlarged(features: [Feature], figures: FigureList, feature: Feature) -> Bool {
  any view: View {
    view is :enlarged(_, _) and figures.has(view) and shows_the_like(features, view, feature)
  }
}

// Whether, without this view, some tiny part would be neither enlarged nor like one that is.
pub spec fn is_indispensable(features: [Feature], figures: FigureList, view: View) -> Bool {
  any feature in features {
    feature.is_small and is_visible(feature, view) and every other: View {
      if other is :enlarged(_, _) and other != view and figures.has(other) {
        not shows_the_like(features, other, feature)
      }
    }
  }
}

// Whether a moved or an enlarged view shows a part that calls for it.
pub spec fn is_called_for(features: [Feature], view: View) -> Bool {
  any feature in features {
    is_visible(feature, view) and match view {
      :moved(_) => feature.motion is not none
      :enlarged(_, _) => feature.is_small
      else => false
    }
  }
}

pub spec fn expose_everything(cuts: [Plane], features: [Feature]) -> Bool {
  every feature in features {
    if feature.place is :inside(_) {
      any plane in cuts { lies_in(feature, plane) }
    }
  }
}

pub spec fn cutaway_count(figures: FigureList) -> Int {
  figures.all.count(figure => figure.view is :cutaway(_))
}

pub spec fn has_one_perspective(figures: FigureList) -> Bool {
  figures.all.size >= 1
    and every i, figure in figures.all { (figure.view is :perspective(_)) == (i == 0) }
}

// Whether this is the side's or the cut's own view, or the perspective that stands for a side which
// has none.
pub spec fn is_home_of(figures: FigureList, view: View, surface: Surface) -> Bool {
  match surface {
    :cut(plane) => view == :cutaway(plane)
    :side(side) if figures.has(:outside(side)) => view == :outside(side)
    :side(side) => faces(view, side)
  }
}

// The rest are the words of the lean set. `full` is the full set's figures.

pub spec fn is_too_crowded(features: [Feature], surface: Surface) -> Bool {
  features.count(part => part.motion is not none and is_part_of(part, surface)) > 3
    or any part in features {
      part.motion is not none
        and is_part_of(part, surface)
        and features.count(other => other.motion is not none and other.place == part.place) >= 2
    }
}

// Whether a moving part here is ticked, or is drawn in the place of a partner that is.
pub spec fn is_ticked(job: Job, full: FigureList, surface: Surface) -> Bool {
  any part in job.features.all {
    part.is_separate and part.motion is not none and any drawn in job.features.all {
      stands_for(job, full, drawn, part) and is_part_of(drawn, surface)
    }
  }
}

// Whether this is a cutaway, a moved view or an enlarged one that the lean set has to keep.
pub spec fn has_to_stay(job: Job, full: FigureList, view: View) -> Bool {
  full.has(view) and match view {
    :perspective(_) | :outside(_) => false
    :cutaway(_) | :enlarged(_, _) => true
    :moved(surface) => is_too_crowded(job.features.all, surface) or is_ticked(job, full, surface)
  }
}

// Whether these sides are enough, with FIG. 1 and perhaps the perspective that faces the other
// three. They add none to the full set's, leave no side's features unseen, include any that's asked
// for or in dispute, and give each view that stays a side to be taken from.
pub spec fn suffice_for_lean_set(
  job: Job,
  full: FigureList,
  sides: [Side],
  has_second: Bool,
) -> Bool {
  (every side in sides { full.has(:outside(side)) })
    and (every side: Side {
      is_plain(job, side) or sides.has(side) or has_second or faces(full.all[0].view, side)
    })
    and (every side: Side {
      if job.requested.has(side) or is_false_twin(job, side) { sides.has(side) }
    })
    and every view: View {
      if has_to_stay(job, full, view) { has_its_side(view, sides) }
    }
}

pub spec fn has_its_side(view: View, sides: [Side]) -> Bool {
  match view {
    :cutaway(plane) => any side in sides { sees_edge_on(side, plane) }
    :moved(:side(side)) | :enlarged(:side(side), _) => sides.has(side)
    else => true
  }
}

pub spec fn faces(view: View, side: Side) -> Bool {
  view is :perspective(corner) and meets_at(side, corner)
}

pub spec fn sides_of(figures: FigureList) -> List<Side> {
  opaque

  claim every side: Side { result.has(side) == figures.has(:outside(side)) }
  claim result.size == Side.all.count(side => figures.has(:outside(side)))

  Side.all.filter(side => figures.has(:outside(side)))
}

// FIG. 1 is `first`, and any other perspective is FIG. 2, which faces the other three sides.
pub spec fn has_lean_perspectives(figures: FigureList, first: View) -> Bool {
  figures.all.size >= 1 and figures.all[0].view == first and every i, figure in figures.all {
    if i > 0 and figure.view is :perspective(_) {
      i == 1 and every side: Side { faces(figure.view, side) != faces(first, side) }
    }
  }
}

pub spec fn has_second_perspective(figures: FigureList) -> Bool {
  figures.all.size >= 2 and figures.all[1].view is :perspective(_)
}

pub spec fn outside_count(figures: [Figure]) -> Int {
  figures.count(figure => figure.view is :perspective(_) | :outside(_))
}
