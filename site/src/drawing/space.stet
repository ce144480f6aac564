// The box in three dimensions, and how it's flattened onto paper.
import ../rules/box { Cell, Corner, Side, Third }
import ../rules/figures { Surface }
import ../rules/job { Job }

// Measured from the middle of the box, toward its right, its top and its front.
pub data Vector { x: F64 = 0.0, y: F64 = 0.0, z: F64 = 0.0 }

// A point on something flat, measured rightward and downward from its middle.
pub data Point { x: F64 = 0.0, y: F64 = 0.0 }

pub fn Point.new(x: F64, y: F64) -> Point { Point { x, y } }

pub fn Point.plus(self, step: Point, times: F64 = 1.0) -> Point {
  Point(@x + step.x * times, @y + step.y * times)
}

// A share of the way to the target.
pub fn Point.toward(self, target: Point, share: F64) -> Point {
  Point(@x + (target.x - @x) * share, @y + (target.y - @y) * share)
}

pub fn Point.turned(self, degrees: F64) -> Point {
  (sine, cosine) = (radians(degrees).sin(), radians(degrees).cos())
  Point(@x * cosine - @y * sine, @x * sine + @y * cosine)
}

pub fn Point.distance_to(self, other: Point) -> F64 {
  (x, y) = (other.x - @x, other.y - @y)
  (x * x + y * y).sqrt()
}

// The line ends at `from` and `to`, which have to differ.
pub fn Point.distance_to_line(self, from: Point, to: Point) -> F64 {
  (x, y) = (to.x - from.x, to.y - from.y)
  share = ((@x - from.x) * x + (@y - from.y) * y) / (x * x + y * y)
  @distance_to(from.toward(to, share.clamp(0.0, 1.0)))
}

pub fn Vector.plus(self, step: Vector, times: F64 = 1.0) -> Vector {
  Vector { x: @x + step.x * times, y: @y + step.y * times, z: @z + step.z * times }
}

pub fn Vector.dot(self, other: Vector) -> F64 { @x * other.x + @y * other.y + @z * other.z }

pub fn radians(degrees: F64) -> F64 { degrees * 3.141592653589793 / 180.0 }

// Where someone stands, in degrees round to the right of the front, and above the level.
pub data Camera { yaw: F64 = 0.0, pitch: F64 = 0.0 }

pub fn Camera.facing(side: Side) -> Camera {
  match side {
    :front => Camera {}
    :rear => Camera { yaw: 180.0 }
    :right => Camera { yaw: 90.0 }
    :left => Camera { yaw: -90.0 }
    :top => Camera { pitch: 90.0 }
    :bottom => Camera { pitch: -90.0 }
  }
}

pub fn Camera.at(corner: Corner) -> Camera {
  yaw = if corner.is_rear { 142.0 } else { 38.0 }
  Camera {
    yaw: if corner.is_left { -yaw } else { yaw },
    pitch: if corner.is_bottom { -26.0 } else { 26.0 },
  }
}

// A share of the way to the target, going the shorter way round.
pub fn Camera.toward(self, target: Camera, share: F64) -> Camera {
  turn = target.yaw - @yaw
  shortest = turn - 360.0 * (turn / 360.0).round()
  Camera { yaw: @yaw + shortest * share, pitch: @pitch + (target.pitch - @pitch) * share }
}

pub fn Camera.right(self) -> Vector { Vector { x: radians(@yaw).cos(), z: -radians(@yaw).sin() } }

pub fn Camera.down(self) -> Vector { Camera { ..self, pitch: @pitch - 90.0 }.outward() }

// The direction from the box to the camera.
pub fn Camera.outward(self) -> Vector {
  (yaw, pitch) = (radians(@yaw), radians(@pitch))
  Vector { x: yaw.sin() * pitch.cos(), y: pitch.sin(), z: yaw.cos() * pitch.cos() }
}

pub fn Camera.flatten(self, position: Vector) -> Point {
  Point(position.dot(@right()), position.dot(@down()))
}

pub fn Camera.sees(self, side: Side) -> Bool {
  @outward().dot(Camera.facing(side).outward()) > 0.01
}

// How far the middle of a third is from the middle of the whole length.
pub fn offset(third: Third, length: F64) -> F64 { F64(third - 1) * length / 3.0 }

pub fn size_of(job: Job) -> Vector {
  Vector { x: F64(job.width.distance), y: F64(job.height.distance), z: F64(job.depth.distance) }
}

pub fn middle_of(cell: Cell, size: Vector) -> Vector {
  Vector {
    x: offset(cell.across, size.x),
    y: -offset(cell.down, size.y),
    z: -offset(cell.back, size.z),
  }
}

// A side or a cut, as a rectangle in space.
pub data Panel { seen_from: Side, middle: Vector, width: F64, height: F64 }

pub fn Panel.new(surface: Surface, size: Vector) -> Panel {
  seen_from = surface.seen_from()
  camera = Camera.facing(seen_from)
  outward = camera.outward()
  distance = match surface {
    :side(_) => size.dot(outward).abs() / 2.0
    :cut(plane) => {
      cell = Cell { across: plane.level, down: plane.level, back: plane.level }
      middle_of(cell, size).dot(outward)
    }
  }

  Panel {
    seen_from,
    middle: Vector {}.plus(outward, times: distance),
    width: size.dot(camera.right()).abs(),
    height: size.dot(camera.down()).abs(),
  }
}

pub fn Panel.camera(self) -> Camera { Camera.facing(@seen_from) }

// Where a point on the panel is in space.
pub fn Panel.locate(self, point: Point) -> Vector {
  @middle.plus(@camera().right(), times: point.x).plus(@camera().down(), times: point.y)
}
