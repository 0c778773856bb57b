// A position in the drawing, or a distance across it, with y pointing down.
pub data Point { x: F64 = 0.0, y: F64 = 0.0 }
pub Point is vector

// Angles are in degrees, clockwise from straight up.
pub fn polar(radius: F64, angle: F64) -> Point {
  Point { x: radius * angle.to_radians().sin(), y: -radius * angle.to_radians().cos() }
}

pub fn Point.angle(self) -> F64 { @x.atan2(-@y).to_degrees() }

pub fn Point.distance_to(self, other: Point) -> F64 { (@x - other.x).hypot(@y - other.y) }

// The point as SVG writes one.
pub fn Point.svg(self) -> Text { "{@x.to_fixed(1)} {@y.to_fixed(1)}" }
