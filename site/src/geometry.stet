// Points and shapes on the floor. Lengths are in centimetres, x runs to the right, and y runs down
// the page, so angles grow clockwise.
import vectors { Vec2, vec2 }

pub type Vector = Vec2<F64>

pub fn direction(radians: F64) -> Vector { vec2(radians.cos(), radians.sin()) }

// Where a shape's centre is, and how far the shape has turned, in radians.
pub data Pose { position: Vector, angle: F64 }

pub fn pose(x: F64, y: F64, degrees: F64 = 0.0) -> Pose {
  Pose { position: vec2(x, y), angle: degrees.to_radians() }
}

// Takes points that are measured from a shape's own centre to where they are on the floor.
pub fn Pose.place(self, points: [Vector]) -> List<Vector> {
  claim result.size == points.size

  facing = direction(@angle)
  points.map(point => @position + point.rotate(facing))
}

pub data Rect { left: F64, top: F64, right: F64, bottom: F64 }

pub fn rect(left: F64, top: F64, right: F64, bottom: F64) -> Rect {
  Rect { left, top, right, bottom }
}

pub fn Rect.width(self) -> F64 { @right - @left }
pub fn Rect.height(self) -> F64 { @bottom - @top }

pub fn Rect.corners(self) -> List<Vector> {
  [vec2(@left, @top), vec2(@right, @top), vec2(@right, @bottom), vec2(@left, @bottom)]
}

pub fn Rect.inset(self, amount: F64) -> Rect {
  rect(@left + amount, @top + amount, @right - amount, @bottom - amount)
}

pub fn Rect.has(self, point: Vector) -> Bool {
  @left <= point.x <= @right and @top <= point.y <= @bottom
}

pub fn Rect.distance_to(self, point: Vector) -> F64 {
  (point - vec2(point.x.clamp(@left, @right), point.y.clamp(@top, @bottom))).length()
}

fn Rect.covers(self, other: Rect) -> Bool {
  @left <= other.left and @top <= other.top and other.right <= @right and other.bottom <= @bottom
}

// The smallest rectangle that covers both.
pub fn Rect.around(self, other: Rect) -> Rect {
  rect(
    min(@left, other.left),
    min(@top, other.top),
    max(@right, other.right),
    max(@bottom, other.bottom),
  )
}

// The strips that run right through two rectangles that meet, across the plan and down it.
fn Rect.strips_through(self, other: Rect) -> List<Rect> {
  (left, right) = (max(@left, other.left), min(@right, other.right))
  (top, bottom) = (max(@top, other.top), min(@bottom, other.bottom))
  if left > right or top > bottom { return [] }
  both = @around(other)
  [Rect { ..both, top, bottom }, Rect { ..both, left, right }].filter(
    strip => strip.width() > 0.0 and strip.height() > 0.0
  )
}

// Every rectangle that fits in the shape that these make together, and couldn't be any larger. The
// answer goes only by that shape, and not by how it was cut up or listed.
pub fn largest_within(areas: List<Rect>) -> List<Rect> {
  var found = List<Rect>(), waiting = areas
  while waiting.pop() is some(next) {
    if found.any(it => it.covers(next)) { continue }
    found.retain(it => not next.covers(it))
    for other in found { waiting.extend(next.strips_through(other)) }
    found.push(next)
  }

  found.sorted_by(it => (it.left, it.top, it.right, it.bottom))
}

// A polygon is a list of corners. Each one here is convex, and is listed clockwise.

// The unit vector that points out of the edge which begins at the given corner.
pub fn outward(polygon: [Vector], edge: Int) -> Vector {
  along = polygon[(edge + 1) % polygon.size] - polygon[edge]
  -along.perpendicular().normalize_or_zero()
}

// How far a point is beyond the line of an edge. It's negative on the polygon's side.
pub fn beyond_edge(polygon: [Vector], edge: Int, point: Vector) -> F64 {
  (point - polygon[edge]).dot(outward(polygon, edge))
}

// A point that's exactly on an edge counts as inside.
pub fn encloses(polygon: [Vector], point: Vector) -> Bool {
  claim result == every edge in 0..polygon.size { beyond_edge(polygon, edge, point) <= 0.0 }

  for edge in 0..polygon.size {
    if not (beyond_edge(polygon, edge, point) <= 0.0) { return false }
  }

  true
}

// Moves every edge outward by `margin`.
pub fn widened(polygon: [Vector], margin: F64) -> List<Vector> {
  List.filled_by(polygon.size, corner => {
    before = outward(polygon, (corner + polygon.size - 1) % polygon.size)
    after = outward(polygon, corner)
    polygon[corner] + (before + after) * (margin / (1.0 + before.dot(after)))
  })
}
