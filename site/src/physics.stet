// Moves all the furniture in a room on by one tick.
import ./body { Body, tick }
import ./contact { Contact }
import ./fittings { Fitting }
import ./floor { Floor }
import ./friction
import ./geometry { Pose, Rect, Vector }

// The share of its speed that a piece keeps when it rebounds.
const bounce = 0.25

// Parting one pair can push a piece into something else, so a tick may take several passes.
const most_passes = 8

// Faces that a piece meets at once take this many turns to agree how hard each of them pushes.
const rounds = 12

// An overlap this shallow, in centimetres, is left alone, so that resting pieces don't jitter.
const slack = 0.05

// A piece that the passes leave deeper than this in something fixed, in centimetres, has jammed.
const jam_depth = 2.0

pub type Against = fixture | furniture

// `speed` is how fast the two things met.
pub data Bump { against: Against, point: Vector, speed: F64 }

spec fn is_sunk(body: Body, solids: [Rect]) -> Bool {
  any solid in solids { Touch.of(body, solid) is some(it) and it.contact.depth > 2.0 }
}

pub fn advance(edit bodies: [Body], fitted: [List<Fitting>], floor: Floor) -> List<Bump> {
  claim every i, body in old bodies { bodies[i].kind == body.kind }

  // Furniture that's at rest stays put and bumps nothing, even if it's jammed against something.
  spec is_at_rest = every body in old bodies { body.is_still() }
  claim if is_at_rest { result.is_empty() and identical(bodies, old bodies) }

  // However tight the gap or hard the knock, no piece is moved more than 2 cm into anything fixed.
  claim every i, body in old bodies {
    identical(bodies[i].pose, body.pose) or not is_sunk(bodies[i], floor.solids)
  }

  starts = bodies.map(body => body.pose)

  // These are the pieces that have slid or been hit in this tick. Only they can bump anything.
  var has_moved = bodies.map(body => not body.is_still())
  for i, edit body in bodies {
    if not has_moved[i] { continue }
    friction.slow(edit body, fitted[i], floor)
    body.coast()
  }

  var bumps = List<Bump>()
  for _ in 0..most_passes {
    invariant if is_at_rest {
      bumps.is_empty() and identical(bodies, old bodies) and not has_moved.has(true)
    }

    found = part_all(edit bodies, edit has_moved, floor)
    if found.is_empty() { break }
    bumps.extend(found)
  }

  for i, edit body in bodies {
    invariant every j, start in starts {
      identical(bodies[j].pose, start)
        or if j < i { not is_sunk(bodies[j], floor.solids) } else { has_moved[j] }
    }

    if has_moved[i] and stick(edit body, starts[i], floor.solids) is some(bump) { bumps.push(bump) }
  }

  bumps
}

// A gap that's a little too narrow can't push a piece clear, so it stops where the tick began.
fn stick(edit body: Body, start: Pose, solids: [Rect]) -> Bump? {
  claim body.kind == old body.kind
  claim identical(body.pose, start) or not is_sunk(body, solids)

  touches = solids.filter_map(solid => Touch.of(body, solid))
  jam = try touches.first_where(it => it.contact.depth > jam_depth)
  bump = bump_at(body, jam.contact)
  body = Body { kind: body.kind, pose: start }
  bump
}

fn part_all(edit bodies: [Body], edit has_moved: [Bool], floor: Floor) -> List<Bump> {
  claim every i, body in old bodies { bodies[i].kind == body.kind }

  spec is_at_rest = not (old has_moved).has(true)
  claim if is_at_rest { result.is_empty() and identical(bodies, old bodies) }
  claim if is_at_rest { not has_moved.has(true) }
  claim every i, body in old bodies {
    has_moved[i] or (not (old has_moved)[i] and identical(bodies[i], body))
  }

  var bumps = List<Bump>()
  for i in 0..bodies.size {
    for j in 0..i {
      if not (has_moved[i] or has_moved[j]) { continue }
      var first = bodies[i], second = bodies[j]
      bump = collide(edit first, edit second) else continue
      bodies[i] = first
      bodies[j] = second
      has_moved[i] = true
      has_moved[j] = true
      bumps.push(bump)
    }

    if has_moved[i] { bumps.extend(rebound(edit bodies[i], floor.solids)) }
  }

  bumps
}

type Touch { area: Rect, contact: Contact }

fn Touch.of(body: Body, area: Rect) -> Touch? {
  if area.distance_to(body.pose.position) > body.kind.reach { return none }
  Touch { area, contact: try overlap(body.corners(), area.corners()) }
}

// Bounces a piece off all that it's touching at once, so that none of them comes first.
fn rebound(edit body: Body, solids: [Rect]) -> List<Bump> {
  // A wall never stops or turns a piece without a bump, since that's what leaves a scuff.
  claim result.is_empty() == every solid in solids { Touch.of(old body, solid) is none }
  claim every bump in result { bump.against == :fixture }
  claim if result.is_empty() { identical(body, old body) }

  touches = solids.filter_map(solid => Touch.of(body, solid))
  if touches.is_empty() { return [] }
  faces = faces_met(body, touches)

  // A face may bridge a doorway, and then the bumps are on the jambs.
  is_solid = faces.all(face => touches.any(it => it.area.has(face.point)))
  bumps =
    (if is_solid { faces } else { touches.map(it => it.contact) }).map(it => bump_at(body, it))
  push_off(edit body, faces)
  bumps
}

fn bump_at(body: Body, at: Contact) -> Bump {
  Bump { against: :fixture, point: at.point, speed: max(0.0, closing(body, at)) }
}

// How fast a piece is going into something that's fixed.
fn closing(body: Body, at: Contact) -> F64 { -body.velocity_at(at.point).dot(at.normal) }

// Solids that a piece meets side by side, such as both jambs of a door, are one flat face to it.
fn faces_met(body: Body, touches: [Touch]) -> List<Contact> {
  claim result.is_empty() == touches.is_empty()

  var faces = List<Touch>()
  for touch in touches.sorted_by(it => -it.contact.depth) { join_in(edit faces, touch, body) }
  faces.map(face => face.contact)
}

fn join_in(edit faces: List<Touch>, touch: Touch, body: Body) {
  for edit face in faces {
    face = face.joined(touch, body) else continue
    return
  }

  faces.push(touch)
}

// Filling in between two solids mustn't leave the piece deeper than it is already, or than it can
// have gone in this tick. Otherwise it's in a corner or a gap, and they're two faces.
fn Touch.joined(self, other: Touch, body: Body) -> Touch? {
  both = try Touch.of(body, @area.around(other.area))
  deepest = max(@contact.depth, closing(body, both.contact) * tick) + slack
  if both.contact.depth <= deepest { both } else { none }
}

fn push_off(edit body: Body, faces: [Contact]) {
  alongs = faces.map(it => it.normal / body.give(it.point, it.normal))
  speeds = shares(body, faces, alongs, faces.map(it => closing(body, it)))
  depths = shares(body, faces, alongs, faces.map(it => it.depth))
  for i, face in faces {
    body.push(face.point, alongs[i] * (speeds[i] * (1.0 + bounce)))
  }

  // Each point goes along with the piece, so that one shift doesn't change the next one's leverage.
  start = copy body.pose.position
  for i, face in faces {
    body.shift(face.point + (body.pose.position - start), alongs[i] * depths[i])
  }
}

// How much of what each face needs is left to that face, once the others have done their part. A
// face can push, but never pull.
fn shares(body: Body, faces: [Contact], alongs: [Vector], needs: [F64]) -> List<F64> {
  var found = List.filled(faces.size, 0.0)
  for _ in 0..rounds {
    for i, face in faces {
      var helped = Body { kind: body.kind, pose: body.pose }
      for j, other in faces {
        if j != i { helped.push(other.point, alongs[j] * found[j]) }
      }

      found[i] = max(0.0, needs[i] + closing(helped, face))
    }
  }

  found
}

fn collide(edit first: Body, edit second: Body) -> Bump? {
  claim if result is some(bump) {
    bump.against == :furniture
  } else {
    identical(first, old first) and identical(second, old second)
  }

  // Nothing hits a piece that has been carted off.
  claim if old first.is_gone() or old second.is_gone() { result is none }

  distance = (first.pose.position - second.pose.position).length()
  if distance > first.kind.reach + second.kind.reach { return none }
  if first.is_gone() or second.is_gone() { return none }

  Contact { point, normal, depth } = try overlap(first.corners(), second.corners())
  speed = max(0.0, (second.velocity_at(point) - first.velocity_at(point)).dot(normal))
  along = normal / (first.give(point, normal) + second.give(point, normal))
  first.push(point, along * (speed * (1.0 + bounce)))
  second.push(point, along * (-speed * (1.0 + bounce)))
  first.shift(point, along * depth)
  second.shift(point, along * -depth)
  Bump { against: :furniture, point, speed }
}

fn overlap(first: [Vector], second: [Vector]) -> Contact? {
  found = try contact.between(first, second)
  if found.depth > slack { found } else { none }
}
