// When a piece is accepted, and when a room is finished.
import ./body { Body }
import ./floor { outdoors_x }
import ./furniture { Kind }
import ./geometry { Pose, Vector, encloses, widened }

// The chalk is drawn this many centimetres outside the piece.
const margin = 22.0

// An outline belongs to a kind of piece, and not to any one piece.
pub data Outline { kind: Kind, pose: Pose }

pub fn Outline.chalk(self) -> List<Vector> { @pose.place(widened(@kind.corners(), margin)) }

pub fn Outline.accepts(self, body: Body) -> Bool {
  spec has_stopped = body.velocity.x == 0.0 and body.velocity.y == 0.0 and body.spin == 0.0
  spec is_inside = every corner in body.corners() { encloses(@chalk(), corner) }
  claim result == (body.kind == @kind and has_stopped and is_inside)

  body.kind == @kind and body.is_still() and @corners_outside(body).is_empty()
}

pub fn Outline.corners_outside(self, body: Body) -> List<Vector> {
  chalk = @chalk()
  body.corners().filter(corner => not encloses(chalk, corner))
}

pub fn Outline.distance_to(self, body: Body) -> F64 {
  (body.pose.position - @pose.position).length()
}

pub fn is_kept(body: Body, outlines: [Outline]) -> Bool {
  outlines.any(outline => outline.accepts(body))
}

pub fn is_arranged(bodies: [Body], outlines: [Outline]) -> Bool {
  // The rule: each outline has exactly one piece, and every other piece has stopped outdoors.
  spec are_filled = every outline in outlines { bodies.count(body => outline.accepts(body)) == 1 }
  spec are_placed = every body in bodies {
    (any outline in outlines { outline.accepts(body) })
      or (body.is_still() and every corner in body.corners() { corner.x > outdoors_x - 0.1 })
  }

  claim result == (are_filled and are_placed)

  // These two follow from the rule. They name the harm, so as to catch a slip in the rule itself:
  // nobody wins while something is sliding, or by throwing out both of a pair.
  claim if result {
    every body in bodies { body.is_still() }
  }

  claim if result {
    every outline in outlines {
      any body in bodies { body.kind == outline.kind and outline.accepts(body) }
    }
  }

  outlines.all(outline => bodies.count(body => outline.accepts(body)) == 1)
    and bodies.all(body => is_kept(body, outlines) or body.is_gone())
}

// If two identical pieces had ended up in each other's places, the verdict would be the same.
pub proof fn either_twin_will_do(bodies: [Body], outlines: [Outline], a: Int, b: Int) {
  require 0 <= a < b < bodies.size

  spec halfway = bodies.with_item_at(a, bodies[b])
  spec swapped = halfway.with_item_at(b, bodies[a])
  claim is_arranged(swapped, outlines) == is_arranged(bodies, outlines)

  // Each outline accepts as many pieces as it did before.
  prove every outline in outlines {
    swapped.count(body => outline.accepts(body)) == bodies.count(body => outline.accepts(body))
  }
}
