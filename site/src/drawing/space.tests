import ../rules/box { Axis, Plane }

const size = Vector { x: 6.0, y: 9.0, z: 12.0 }

fn is_near(a: F64, b: F64) -> Bool { (a - b).abs() < 0.000001 }

test "a camera sees each cell at the spot that the rules give" (side: Side, cell: Cell) {
  panel = Panel(:side(side), size)
  point = panel.camera().flatten(middle_of(cell, size))
  expect is_near(point.x, offset(side.spot_of(cell).column, panel.width))
  expect is_near(point.y, offset(side.spot_of(cell).row, panel.height))
}

test "a camera at a corner sees the sides that the rules give" (corner: Corner, side: Side) {
  expect Camera.at(corner).sees(side) == corner.faces(side)
}

test "a cut's panel passes through the cells that the rules give" (plane: Plane, cell: Cell) {
  panel = Panel(:cut(plane), size)
  outward = panel.camera().outward()
  is_on_panel = is_near(middle_of(cell, size).dot(outward), panel.middle.dot(outward))
  expect is_on_panel == plane.passes_through(cell)
}

test "the upper left corner of the right side is at the top of the front" {
  corner = Panel(:side(:right), size).locate(Point(-6.0, -4.5))
  expect is_near(corner.x, 3.0) and is_near(corner.y, 4.5) and is_near(corner.z, 6.0)
}

expect Camera { yaw: 170.0 }.toward(Camera { yaw: -170.0 }, 0.5).yaw == 180.0
