// A piece that runs into walls and fixtures. Links that have been sent replay these sums, so even
// their order matters.
import ./body { Body }
import ./bump { Bump, bounce }
import ./faces { Face }
import ./geometry { Rect, Vector }

// Faces that a piece meets at once take this many turns to agree how hard each of them pushes.
const rounds = 12

// Bounces a piece off all that it's touching at once, so that none of them comes first.
pub fn rebound(edit body: Body, solids: [Rect]) -> List<Bump> {
  // A wall never stops or turns a piece without a bump, since that's what leaves a scuff.
  claim result.is_empty() == every solid in solids { Face.of(old body, solid) is none }
  claim every bump in result { bump.against == :fixture }
  claim if result.is_empty() { identical(body, old body) }

  touched = faces.touched_by(body, solids)
  if touched.is_empty() { return [] }
  flat = faces.merged(touched, body)
  bumps = faces.bumps_on(flat, touched, body)
  pushers = flat.map(face => Pusher.of(face, body))
  turn_back(edit body, pushers)
  move_clear(edit body, pushers)
  bumps
}

// A face, and the impulse with which it would send its own point of the piece out at 1 cm/s.
// `Body.shift` does to a place just what `Body.push` does to a speed, so as a shift the same amount
// moves that point out by 1 cm.
type Pusher { face: Face, unit: Vector }

fn Pusher.of(face: Face, body: Body) -> Pusher {
  Pusher { face, unit: face.normal / body.give(face.point, face.normal) }
}

// Stops the piece going into any face, and gives it the bounce on top of that.
fn turn_back(edit body: Body, pushers: [Pusher]) {
  speeds = share_out(pushers.map(it => it.face.closing_speed(body)), pushers, body)
  for i, it in pushers {
    body.push(it.face.point, it.unit * (speeds[i] * (1.0 + bounce)))
  }
}

// Takes the piece out of every face, and leaves its speed alone.
fn move_clear(edit body: Body, pushers: [Pusher]) {
  depths = share_out(pushers.map(it => it.face.depth), pushers, body)

  // Each point goes along with the piece, so that one shift doesn't change the next one's leverage.
  start = copy body.pose.position
  for i, it in pushers {
    body.shift(it.face.point + (body.pose.position - start), it.unit * depths[i])
  }
}

// `to_undo` has the speed or the depth that the piece has into each face. One face's push moves the
// others' points too, so this gives how much is left for each face to undo by itself, once the
// others have done their part. A face can push, but never pull.
fn share_out(to_undo: [F64], pushers: [Pusher], body: Body) -> List<F64> {
  var shares = List.filled(pushers.size, 0.0)
  for _ in 0..rounds {
    for i, pusher in pushers {
      // The others' shares are tried as pushes on a copy of the piece that's at rest, so all the
      // speed that it gets is their doing. A shift is the same sum, so that serves for depths too.
      var from_rest = Body { kind: body.kind, pose: body.pose }
      for j, other in pushers {
        if j != i { from_rest.push(other.face.point, other.unit * shares[j]) }
      }

      undone_by_others = -pusher.face.closing_speed(from_rest)
      shares[i] = max(0.0, to_undo[i] - undone_by_others)
    }
  }

  shares
}
