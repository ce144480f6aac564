// The simple box that stands for the object. It's divided into thirds in each direction, which is
// as exact as someone can be before anything has been drawn.
import json { Json }

pub type Third = Int where 0 <= it <= 2

pub const thirds: List<Third> = [0, 1, 2]

// The cases are in the order that figures are numbered.
pub table Side | label: Str   | axis: Axis {
  front        | "front"      | :depth
  rear         | "rear"       | :depth
  right        | "right side" | :width
  left         | "left side"  | :width
  top          | "top"        | :height
  bottom       | "bottom"     | :height
}

// An axis runs between two opposite sides. The near one is the one that's usually drawn.
pub type Axis = depth | width | height

pub table Axis.near(self) -> Side {
  :depth  => :front
  :width  => :right
  :height => :top
}

pub table Axis.far(self) -> Side {
  :depth  => :rear
  :width  => :left
  :height => :bottom
}

pub fn Side.opposite(self) -> Side {
  claim result != self and result.axis == @axis

  if self == @axis.near() { @axis.far() } else { @axis.near() }
}

// A ninth of a side, counted from the upper left by someone who is facing that side.
pub data Spot { column: Third, row: Third }

pub const all_spots: List<Spot> = thirds.flat_map(row => thirds.map(column => Spot { column, row }))

// One of the box's 27 blocks, counted from its left, its top and its front.
pub data Cell { across: Third, down: Third, back: Third }

pub type Place = outside(Side, Spot) | inside(Cell)

pub Side is Json
pub Spot is Json
pub Cell is Json
pub Place is Json

pub fn Place.is_on(self, side: Side) -> Bool { self is :outside(own, _) and own == side }

// Where a cell appears from this side. The views are laid out in third-angle projection, so the
// front is along the lower edge of the top view, and the upper edge of the bottom view.
pub fn Side.spot_of(self, cell: Cell) -> Spot {
  match self {
    :front => Spot { column: cell.across, row: cell.down }
    :rear => Spot { column: 2 - cell.across, row: cell.down }
    :right => Spot { column: cell.back, row: cell.down }
    :left => Spot { column: 2 - cell.back, row: cell.down }
    :top => Spot { column: cell.across, row: 2 - cell.back }
    :bottom => Spot { column: cell.across, row: cell.back }
  }
}

// The spot on the opposite side that's this one's mirror image.
pub fn Spot.mirrored(self, axis: Axis) -> Spot {
  if axis == :height {
    Spot { ..self, row: 2 - @row }
  } else {
    Spot { ..self, column: 2 - @column }
  }
}

// A pin that's pushed straight through the box comes out at the mirrored spot.
pub proof fn mirrored_spots_line_up(side: Side, cell: Cell) {
  claim side.spot_of(cell).mirrored(side.axis) == side.opposite().spot_of(cell)
}

// A cutting plane, which crosses its axis in the middle of one third.
pub data Plane { axis: Axis, level: Third }

pub fn Cell.level(self, axis: Axis) -> Third {
  match axis {
    :depth => @back
    :width => @across
    :height => @down
  }
}

pub fn Plane.passes_through(self, cell: Cell) -> Bool { cell.level(@axis) == @level }

// A plane can only be marked as a line on a side that sees it edge on.
pub fn Plane.crosses(self, side: Side) -> Bool { side.axis != @axis }

// A corner of the box, named by the three sides that meet there.
pub table Corner     | is_rear: Bool | is_bottom: Bool | is_left: Bool {
  front_top_right    | false         | false           | false
  front_top_left     | false         | false           | true
  front_bottom_right | false         | true            | false
  front_bottom_left  | false         | true            | true
  rear_top_right     | true          | false           | false
  rear_top_left      | true          | false           | true
  rear_bottom_right  | true          | true            | false
  rear_bottom_left   | true          | true            | true
}

pub Corner is Json

pub fn corner_where(is_rear: Bool, is_bottom: Bool, is_left: Bool) -> Corner {
  claim (result.is_rear, result.is_bottom, result.is_left) == (is_rear, is_bottom, is_left)

  Corner.all[4 * Int(is_rear) + 2 * Int(is_bottom) + Int(is_left)]
}

pub fn Corner.side(self, axis: Axis) -> Side {
  claim result.axis == axis

  is_far = match axis {
    :depth => @is_rear
    :width => @is_left
    :height => @is_bottom
  }

  if is_far { axis.far() } else { axis.near() }
}

pub fn Corner.opposite(self) -> Corner { corner_where(not @is_rear, not @is_bottom, not @is_left) }

pub fn Corner.faces(self, side: Side) -> Bool { @side(side.axis) == side }
