pub data Point { x: F64, y: F64 }

pub fn Point.new(x: F64, y: F64) -> Point { Point { x, y } }

pub fn Point.moved(self, right: F64, down: F64) -> Point { Point(@x + right, @y + down) }

// Angles are in radians, clockwise from the right.
pub fn Point.along(self, angle: F64, distance: F64) -> Point {
  @moved(angle.cos() * distance, angle.sin() * distance)
}

pub fn Point.toward(self, other: Point, fraction: F64) -> Point {
  @moved((other.x - @x) * fraction, (other.y - @y) * fraction)
}

pub fn Point.distance_to(self, other: Point) -> F64 { (other.x - @x).hypot(other.y - @y) }

// Turns the point about the origin.
pub fn Point.turned(self, angle: F64) -> Point {
  Point(@x * angle.cos() - @y * angle.sin(), @x * angle.sin() + @y * angle.cos())
}

// This is a short way to write out a shape by hand.
pub fn shape(corners: [(Int, Int)]) -> List<Point> {
  corners.map(((x, y)) => Point(F64(x), F64(y)))
}

pub fn oval(centre: Point, half_width: F64, half_height: F64) -> List<Point> {
  List.filled_by(24, i => {
    angle = F64(i * 15).to_radians()
    centre.moved(angle.cos() * half_width, angle.sin() * half_height)
  })
}
