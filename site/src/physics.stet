// Moves all the furniture in a room on by one tick.
import ./body { Body }
import ./contact { Contact }
import ./fittings { Fitting }
import ./floor { Floor }
import ./friction
import ./geometry { Vector }

// The share of its speed that a piece keeps when it rebounds.
const bounce = 0.25

// Parting one pair can push a piece into something else, so a tick may take several passes.
const most_passes = 8

// An overlap this shallow, in centimetres, is left alone, so that resting pieces don't jitter.
const slack = 0.05

pub type Against = fixture | furniture

// `speed` is how fast the two things met.
pub data Bump { against: Against, point: Vector, speed: F64 }

pub fn advance(edit bodies: [Body], fitted: [List<Fitting>], floor: Floor) -> List<Bump> {
  claim every i, body in old bodies { bodies[i].kind == body.kind }

  // Furniture that's at rest stays put and bumps nothing, even if it's jammed against something.
  spec is_at_rest = every body in old bodies { body.is_still() }
  claim if is_at_rest { result.is_empty() and identical(bodies, old bodies) }

  // These are the pieces that have slid or been hit in this tick. Only they can bump anything.
  var has_moved = bodies.map(body => not body.is_still())
  for i, edit body in bodies {
    if not has_moved[i] { continue }
    friction.slow(edit body, fitted[i], floor)
    body.coast()
  }

  var bumps = List<Bump>()
  for _ in 0..most_passes {
    found = part_all(edit bodies, edit has_moved, floor)
    if found.is_empty() { break }
    bumps.extend(found)
  }

  bumps
}

fn part_all(edit bodies: [Body], edit has_moved: [Bool], floor: Floor) -> List<Bump> {
  claim every i, body in old bodies { bodies[i].kind == body.kind }

  spec is_at_rest = not (old has_moved).has(true)
  claim if is_at_rest { result.is_empty() and identical(bodies, old bodies) }

  var bumps = List<Bump>()
  for i in 0..bodies.size {
    for j in 0..i {
      if not (has_moved[i] or has_moved[j]) { continue }
      var first = bodies[i], second = bodies[j]
      bump = collide(edit first, edit second) else continue
      bodies[i] = first
      bodies[j] = second
      has_moved[i] = true
      has_moved[j] = true
      bumps.push(bump)
    }

    if not has_moved[i] { continue }
    for obstacle in floor.obstacles {
      if obstacle.area.distance_to(bodies[i].pose.position) > bodies[i].kind.reach { continue }
      if rebound(edit bodies[i], obstacle.area.corners()) is some(bump) { bumps.push(bump) }
    }
  }

  bumps
}

fn rebound(edit body: Body, obstacle: [Vector]) -> Bump? {
  // A wall never stops or turns a piece without a bump, since that's what leaves a scuff.
  claim (result is none) == (overlap(old body.corners(), obstacle) is none)
  claim if result is some(bump) { bump.against == :fixture } else { identical(body, old body) }

  Contact { point, normal, depth } = try overlap(body.corners(), obstacle)
  speed = max(0.0, -body.velocity_at(point).dot(normal))
  along = normal / body.give(point, normal)
  body.push(point, along * (speed * (1.0 + bounce)))
  body.shift(point, along * depth)
  Bump { against: :fixture, point, speed }
}

fn collide(edit first: Body, edit second: Body) -> Bump? {
  claim if result is some(bump) {
    bump.against == :furniture
  } else {
    identical(first, old first) and identical(second, old second)
  }

  // Nothing hits a piece that has been carted off.
  claim if old first.is_gone() or old second.is_gone() { result is none }

  distance = (first.pose.position - second.pose.position).length()
  if distance > first.kind.reach + second.kind.reach { return none }
  if first.is_gone() or second.is_gone() { return none }

  Contact { point, normal, depth } = try overlap(first.corners(), second.corners())
  speed = max(0.0, (second.velocity_at(point) - first.velocity_at(point)).dot(normal))
  along = normal / (first.give(point, normal) + second.give(point, normal))
  first.push(point, along * (speed * (1.0 + bounce)))
  second.push(point, along * (-speed * (1.0 + bounce)))
  first.shift(point, along * depth)
  second.shift(point, along * -depth)
  Bump { against: :furniture, point, speed }
}

fn overlap(first: [Vector], second: [Vector]) -> Contact? {
  found = try contact.between(first, second)
  if found.depth > slack { found } else { none }
}
