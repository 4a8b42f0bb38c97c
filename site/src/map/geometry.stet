// Points and curves in the map's units, and the SVG paths that draw them.

pub data Point { x: F64, y: F64 }

pub fn Point.distance_to(self, other: Point) -> F64 { (@x - other.x).hypot(@y - other.y) }

// Returns the point that's this share of the way to `other`.
pub fn Point.toward(self, other: Point, share: F64) -> Point {
  Point { x: @x + (other.x - @x) * share, y: @y + (other.y - @y) * share }
}

// Returns a point off to the side of the line to `other`, by this share of that line's length.
pub fn Point.beside(self, other: Point, share: F64) -> Point {
  Point { x: @x - (other.y - @y) * share, y: @y + (other.x - @x) * share }
}

pub fn Point.pair(self) -> Text { "{@x.to_fixed(1)} {@y.to_fixed(1)}" }

pub fn points(pairs: [(Int, Int)]) -> List<Point> {
  pairs.map(((x, y)) => Point { x: F64(x), y: F64(y) })
}

// This is a quadratic Bézier curve.
pub data Curve { start: Point, control: Point, end: Point }

pub fn Curve.new(start: Point, end: Point, bend: F64) -> Curve {
  Curve { start, control: start.toward(end, 0.5).beside(end, bend), end }
}

pub fn Curve.reversed(self) -> Curve { Curve { start: @end, control: @control, end: @start } }

fn Curve.blend(self, a: F64, b: F64) -> Point {
  @start.toward(@control, a).toward(@control.toward(@end, a), b)
}

pub fn Curve.at(self, share: F64) -> Point { @blend(share, share) }

// Returns the piece of the curve between two shares of the way along it.
pub fn Curve.piece(self, from: F64, to: F64) -> Curve {
  Curve { start: @at(from), control: @blend(from, to), end: @at(to) }
}

pub fn Curve.path(self) -> Text { "M{@start.pair()}Q{@control.pair()} {@end.pair()}" }

pub fn polygon_path(corners: [Point]) -> Text {
  "M{corners.map(corner => corner.pair()).join("L")}Z"
}

// Returns a path that rounds off each of these corners but the first and the last.
pub fn smooth_path(corners: [Point]) -> Text {
  var path = "M{corners[0].pair()}"
  for i in 1..corners.size - 1 {
    path.add("Q{corners[i].pair()} {corners[i].toward(corners[i + 1], 0.5).pair()}")
  }

  path + "L{corners[corners.size - 1].pair()}"
}

// Returns the part of a convex polygon that's nearer to `own` than to `rival`.
pub fn nearer_part(corners: [Point], own: Point, rival: Point) -> List<Point> {
  var kept = List<Point>()
  for i, corner in corners {
    next = corners[(i + 1) % corners.size]
    (here, there) = (lead(corner, own, rival), lead(next, own, rival))
    if here >= 0.0 { kept.push(corner) }
    if (here >= 0.0) != (there >= 0.0) { kept.push(corner.toward(next, here / (here - there))) }
  }

  kept
}

// This is positive on `own`'s side of the line between the two, and grows evenly away from it.
fn lead(point: Point, own: Point, rival: Point) -> F64 {
  (far, near) = (point.distance_to(rival), point.distance_to(own))
  far * far - near * near
}

test "a square is cut halfway between two points" {
  square = points([(0, 0), (10, 0), (10, 10), (0, 10)])
  left = nearer_part(square, Point { x: 1.0, y: 5.0 }, Point { x: 7.0, y: 5.0 })
  expect polygon_path(left) == "M0.0 0.0L4.0 0.0L4.0 10.0L0.0 10.0Z"
}

test "a piece of a curve lies along it" {
  curve = Curve(Point { x: 0.0, y: 0.0 }, Point { x: 100.0, y: 0.0 }, 0.4)
  expect curve.piece(0.2, 0.6).at(0.5).pair() == curve.at(0.4).pair()
}
