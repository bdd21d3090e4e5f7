// A piece that's rammed into a gap that's too narrow for it.
import ./body { Body }
import ./bump { Bump }
import ./faces { Touch, bump_at }
import ./geometry { Pose, Rect }

// A piece that the passes leave deeper than this in something fixed, in centimetres, has jammed.
const jam_depth = 2.0

pub spec fn is_sunk(body: Body, solids: [Rect]) -> Bool {
  any solid in solids { Touch.of(body, solid) is some(it) and it.contact.depth > 2.0 }
}

// A gap that's a little too narrow can't push a piece clear, so it stops where the tick began.
pub fn stick(edit body: Body, start: Pose, solids: [Rect]) -> Bump? {
  claim body.kind == old body.kind
  claim identical(body.pose, start) or not is_sunk(body, solids)

  touches = solids.filter_map(solid => Touch.of(body, solid))
  jam = try touches.first_where(it => it.contact.depth > jam_depth)
  bump = bump_at(body, jam.contact)
  body = Body { kind: body.kind, pose: start }
  bump
}
