test "the upper left corner of the front is seen where a draftsman would put it" {
  corner = Cell { across: 0, down: 0, back: 0 }
  expect Side.front.spot_of(corner) == Spot { column: 0, row: 0 }
  expect Side.rear.spot_of(corner) == Spot { column: 2, row: 0 }
  expect Side.right.spot_of(corner) == Spot { column: 0, row: 0 }
  expect Side.left.spot_of(corner) == Spot { column: 2, row: 0 }
  expect Side.top.spot_of(corner) == Spot { column: 0, row: 2 }
  expect Side.bottom.spot_of(corner) == Spot { column: 0, row: 0 }
}

test "a level cut is a line on the four walls, and passes through the cells at its height" {
  plane = Plane { axis: :height, level: 2 }
  expect Side.all.filter(side => plane.crosses(side)) == [:front, :rear, :right, :left]
  expect plane.passes_through(Cell { across: 0, down: 2, back: 1 })
  expect not plane.passes_through(Cell { across: 2, down: 1, back: 2 })
}

expect Side.all.filter(side => Corner.front_top_left.faces(side)) == [:front, :left, :top]

test "a corner faces the three sides in its name, and its opposite faces the others" {
  corner = each(Corner.all)
  for side in Side.all {
    expect corner.faces(side) == corner.name.contains(side.name)
    expect corner.opposite().faces(side) != corner.faces(side)
  }
}
