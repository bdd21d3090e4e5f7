// The flat faces of walls and fixtures that a piece is pressed against.
import ./body { Body, tick }
import ./bump { Bump, overlap, slack }
import ./contact { Contact }
import ./geometry { Rect }

pub data Touch { area: Rect, contact: Contact }

pub fn Touch.of(body: Body, area: Rect) -> Touch? {
  if area.distance_to(body.pose.position) > body.kind.reach { return none }
  Touch { area, contact: try overlap(body.corners(), area.corners()) }
}

pub fn bump_at(body: Body, at: Contact) -> Bump {
  Bump { against: :fixture, point: at.point, speed: max(0.0, closing(body, at)) }
}

// How fast a piece is going into something that's fixed.
pub fn closing(body: Body, at: Contact) -> F64 { -body.velocity_at(at.point).dot(at.normal) }

// Solids that a piece meets side by side, such as both jambs of a door, are one flat face to it.
pub fn faces_met(body: Body, touches: [Touch]) -> List<Contact> {
  claim result.is_empty() == touches.is_empty()

  var faces = List<Touch>()
  for touch in touches.sorted_by(it => -it.contact.depth) { join_in(edit faces, touch, body) }
  faces.map(face => face.contact)
}

fn join_in(edit faces: List<Touch>, touch: Touch, body: Body) {
  for edit face in faces {
    face = face.joined(touch, body) else continue
    return
  }

  faces.push(touch)
}

// Filling in between two solids mustn't leave the piece deeper than it is already, or than it can
// have gone in this tick. Otherwise it's in a corner or a gap, and they're two faces.
fn Touch.joined(self, other: Touch, body: Body) -> Touch? {
  both = try Touch.of(body, @area.around(other.area))
  deepest = max(@contact.depth, closing(body, both.contact) * tick) + slack
  if both.contact.depth <= deepest { both } else { none }
}
