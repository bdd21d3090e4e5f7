// A piece that's rammed into a gap that's too narrow for it.
import ./body { Body }
import ./bump { Bump }
import ./faces { Face }
import ./geometry { Pose, Rect }

// A piece that its rebounds leave deeper than this in something fixed, in centimetres, has jammed.
const jam_depth = 2.0

pub spec fn is_sunk(body: Body, solids: [Rect]) -> Bool {
  any solid in solids { Face.of(body, solid) is some(it) and it.depth > 2.0 }
}

// A gap that's a little too narrow can't push a piece clear, so it stops where the tick began.
pub fn stick(edit body: Body, start: Pose, solids: [Rect]) -> Bump? {
  claim body.kind == old body.kind
  claim identical(body.pose, start) or not is_sunk(body, solids)

  jam = try faces.touched_by(body, solids).first_where(it => it.depth > jam_depth)
  bump = jam.bump(body)
  body = Body { kind: body.kind, pose: start }
  bump
}
