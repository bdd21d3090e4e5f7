// Moves all the furniture in a room on by one tick. Each piece slides, then whatever overlaps is
// parted, and last any piece that couldn't be parted from a wall is stopped.
import ./body { Body }
import ./bump { Bump }
import ./fittings { Fitting }
import ./floor { Floor }
import ./friction
import ./jam { is_sunk, stick }
import ./knock { collide }
import ./rebound { rebound }

// Parting one pair can push a piece into something else, so a tick may take several passes.
const most_passes = 8

pub fn advance(edit bodies: [Body], fitted: [List<Fitting>], floor: Floor) -> List<Bump> {
  claim every i, body in old bodies { bodies[i].kind == body.kind }

  // Furniture that's at rest stays put and bumps nothing, even if it's jammed against something.
  spec is_at_rest = every body in old bodies { body.is_still() }
  claim if is_at_rest { result.is_empty() and identical(bodies, old bodies) }

  // However tight the gap or hard the knock, no piece is moved more than 2 cm into anything fixed.
  claim every i, body in old bodies {
    identical(bodies[i].pose, body.pose) or not is_sunk(bodies[i], floor.solids)
  }

  starts = bodies.map(body => body.pose)

  // These are the pieces that have slid or been hit in this tick. Only they can bump anything.
  var has_moved = bodies.map(body => not body.is_still())
  for i, edit body in bodies {
    if not has_moved[i] { continue }
    friction.slow(edit body, fitted[i], floor)
    body.coast()
  }

  var bumps = List<Bump>()
  for _ in 0..most_passes {
    invariant if is_at_rest {
      bumps.is_empty() and identical(bodies, old bodies) and not has_moved.has(true)
    }

    new_bumps = part_all(edit bodies, edit has_moved, floor)
    if new_bumps.is_empty() { break }
    bumps.extend(new_bumps)
  }

  for i, edit body in bodies {
    invariant every j, start in starts {
      identical(bodies[j].pose, start)
        or if j < i { not is_sunk(bodies[j], floor.solids) } else { has_moved[j] }
    }

    if has_moved[i] and stick(edit body, starts[i], floor.solids) is some(bump) { bumps.push(bump) }
  }

  bumps
}

// One pass, which parts each pair of pieces, and each piece from all that's fixed.
fn part_all(edit bodies: [Body], edit has_moved: [Bool], floor: Floor) -> List<Bump> {
  claim every i, body in old bodies { bodies[i].kind == body.kind }

  spec is_at_rest = not (old has_moved).has(true)
  claim if is_at_rest { result.is_empty() and identical(bodies, old bodies) }
  claim if is_at_rest { not has_moved.has(true) }
  claim every i, body in old bodies {
    has_moved[i] or (not (old has_moved)[i] and identical(bodies[i], body))
  }

  var bumps = List<Bump>()
  for i in 0..bodies.size {
    for j in 0..i {
      if not (has_moved[i] or has_moved[j]) { continue }
      var first = bodies[i], second = bodies[j]
      bump = collide(edit first, edit second) else continue
      bodies[i] = first
      bodies[j] = second
      has_moved[i] = true
      has_moved[j] = true
      bumps.push(bump)
    }

    if has_moved[i] { bumps.extend(rebound(edit bodies[i], floor.solids)) }
  }

  bumps
}
