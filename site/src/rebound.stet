// A piece that runs into walls and fixtures.
import ./body { Body }
import ./bump { Bump, bounce }
import ./contact { Contact }
import ./faces { Touch, bump_at, closing, faces_met }
import ./geometry { Rect, Vector }

// Faces that a piece meets at once take this many turns to agree how hard each of them pushes.
const rounds = 12

// Bounces a piece off all that it's touching at once, so that none of them comes first.
pub fn rebound(edit body: Body, solids: [Rect]) -> List<Bump> {
  // A wall never stops or turns a piece without a bump, since that's what leaves a scuff.
  claim result.is_empty() == every solid in solids { Touch.of(old body, solid) is none }
  claim every bump in result { bump.against == :fixture }
  claim if result.is_empty() { identical(body, old body) }

  touches = solids.filter_map(solid => Touch.of(body, solid))
  if touches.is_empty() { return [] }
  faces = faces_met(body, touches)

  // A face may bridge a doorway, and then the bumps are on the jambs.
  is_solid = faces.all(face => touches.any(it => it.area.has(face.point)))
  bumps =
    (if is_solid { faces } else { touches.map(it => it.contact) }).map(it => bump_at(body, it))
  push_off(edit body, faces)
  bumps
}

fn push_off(edit body: Body, faces: [Contact]) {
  alongs = faces.map(it => it.normal / body.give(it.point, it.normal))
  speeds = shares(body, faces, alongs, faces.map(it => closing(body, it)))
  depths = shares(body, faces, alongs, faces.map(it => it.depth))
  for i, face in faces {
    body.push(face.point, alongs[i] * (speeds[i] * (1.0 + bounce)))
  }

  // Each point goes along with the piece, so that one shift doesn't change the next one's leverage.
  start = copy body.pose.position
  for i, face in faces {
    body.shift(face.point + (body.pose.position - start), alongs[i] * depths[i])
  }
}

// How much of what each face needs is left to that face, once the others have done their part. A
// face can push, but never pull.
fn shares(body: Body, faces: [Contact], alongs: [Vector], needs: [F64]) -> List<F64> {
  var found = List.filled(faces.size, 0.0)
  for _ in 0..rounds {
    for i, face in faces {
      var helped = Body { kind: body.kind, pose: body.pose }
      for j, other in faces {
        if j != i { helped.push(other.point, alongs[j] * found[j]) }
      }

      found[i] = max(0.0, needs[i] + closing(helped, face))
    }
  }

  found
}
