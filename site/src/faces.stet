// The flat faces of walls and fixtures that a piece is pressed against.
import ./body { Body, tick }
import ./bump { Bump, overlap, slack }
import ./contact { Contact }
import ./geometry { Rect, Vector }

// The piece is `depth` into `area` at `point`, and `normal` is the way out. The area is one solid,
// or several with the space between them filled in.
pub data Face { area: Rect, point: Vector, normal: Vector, depth: F64 }

// It's none if the piece isn't touching that area.
pub fn Face.of(body: Body, area: Rect) -> Face? {
  if area.distance_to(body.pose.position) > body.kind.reach { return none }
  Contact { point, normal, depth } = try overlap(body.corners(), area.corners())
  Face { area, point, normal, depth }
}

// How fast a piece is going into the face. It's negative for one that's leaving.
pub fn Face.closing_speed(self, body: Body) -> F64 { -body.velocity_at(@point).dot(@normal) }

pub fn Face.bump(self, body: Body) -> Bump {
  Bump { against: :fixture, point: @point, speed: max(0.0, @closing_speed(body)) }
}

// One face for each solid that the piece is touching.
pub fn touched_by(body: Body, solids: [Rect]) -> List<Face> {
  solids.filter_map(solid => Face.of(body, solid))
}

// Solids that a piece meets side by side, such as both jambs of a door, are one flat face to it.
pub fn merged(touched: [Face], body: Body) -> List<Face> {
  claim result.is_empty() == touched.is_empty()

  var flat = List<Face>()
  for face in touched.sorted_by(it => -it.depth) { merge_into(edit flat, face, body) }
  flat
}

// Widens the first face that can take in the next one, or else adds that as a face of its own.
fn merge_into(edit flat: List<Face>, next: Face, body: Body) {
  for edit face in flat {
    face = face.widened_to(next, body) else continue
    return
  }

  flat.push(next)
}

// Filling in between two solids mustn't leave the piece deeper than it is already, or than it can
// have gone in this tick. Otherwise it's in a corner or a gap, and they're two faces.
fn Face.widened_to(self, other: Face, body: Body) -> Face? {
  both = try Face.of(body, @area.around(other.area))
  deepest = max(@depth, both.closing_speed(body) * tick) + slack
  if both.depth <= deepest { both } else { none }
}

// A bump is where a merged face pushes. But one that bridges a doorway pushes from thin air, and
// then each solid gets a bump of its own, so that the scuffs are on the jambs.
pub fn bumps_on(flat: [Face], touched: [Face], body: Body) -> List<Bump> {
  bridges_a_gap = flat.any(face => not touched.any(solid => solid.area.has(face.point)))
  (if bridges_a_gap { touched } else { flat }).map(face => face.bump(body))
}
