// What the words in the claims mean. These read the answers' own fields, and call none of the code
// that plans or draws, so that a slip there can't change them too.
import ./box { Cell, Corner, Plane, Side }
import ./features { Feature }
import ./figures { Surface, View }

// A figure shows what's on a side that it faces, or in a place that it cuts through.
pub spec fn is_visible(feature: Feature, view: View) -> Bool {
  match view {
    :perspective(corner) => feature.place is :outside(side, _) and meets_at(side, corner)
    :outside(side) => lies_on(feature, side)
    :cutaway(plane) => lies_in(feature, plane)
    :moved(surface) => is_part_of(feature, surface)
    :enlarged(surface, place) => is_part_of(feature, surface) and feature.place == place
  }
}

pub spec fn lies_on(feature: Feature, side: Side) -> Bool {
  feature.place is :outside(own, _) and own == side
}

pub spec fn lies_in(feature: Feature, plane: Plane) -> Bool {
  :inside(cell) = feature.place else return false
  match plane.axis {
    :depth => cell.back == plane.level
    :width => cell.across == plane.level
    :height => cell.down == plane.level
  }
}

spec fn is_part_of(feature: Feature, surface: Surface) -> Bool {
  match surface {
    :side(side) => lies_on(feature, side)
    :cut(plane) => lies_in(feature, plane)
  }
}

spec fn meets_at(side: Side, corner: Corner) -> Bool {
  match side {
    :front => not corner.is_rear
    :rear => corner.is_rear
    :right => not corner.is_left
    :left => corner.is_left
    :top => not corner.is_bottom
    :bottom => corner.is_bottom
  }
}

pub spec fn sees_edge_on(side: Side, plane: Plane) -> Bool {
  match plane.axis {
    :depth => side is :right | :left | :top | :bottom
    :width => side is :front | :rear | :top | :bottom
    :height => side is :front | :rear | :right | :left
  }
}

// A cutaway is marked on a side, and a moved or enlarged view redraws its own side or cut.
pub spec fn suits_as_parent(parent: View, child: View) -> Bool {
  match child {
    :perspective(_) | :outside(_) => false
    :cutaway(plane) => parent is :outside(side) and sees_edge_on(side, plane)
    :moved(:side(side)) | :enlarged(:side(side), _) => parent == :outside(side)
    :moved(:cut(plane)) | :enlarged(:cut(plane), _) => parent == :cutaway(plane)
  }
}
