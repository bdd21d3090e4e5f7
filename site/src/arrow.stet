// The arrow that stands for an aim on the plan, and the aims that dragging it gives.
import ./aim { Aim, Offset, Strength, extent, heading_of, widest_offset }
import ./body { Body }
import ./geometry { Vector }

// The arrow reaches this far past the piece's centre, and a step further for each point of
// strength.
const stub = 50.0
const step = 2.5

// The tip and the hand are each drawn as a disc of this radius.
pub const handle_radius = 22.0

// The handle for the hands is drawn this far behind them, clear of the piece.
const wrists = 24.0

// A new arrow that passes this near the centre is taken to be meant to go through it.
const snap = 6.0

pub fn tip(aim: Aim, body: Body) -> Vector {
  aim.abreast(body) + aim.forward() * (stub + step * F64(aim.strength))
}

pub fn tail(aim: Aim, body: Body) -> Vector { aim.hands(body) - aim.forward() * wrists }

// Swings and stretches the arrow to bring its tip to `point`, and keeps its offset.
pub fn with_tip_at(aim: Aim, body: Body, point: Vector) -> Aim {
  way = point - body.pose.position
  if way.length() < 1.0 { return Aim { ..aim, strength: 1 } }
  lean = (sideways(aim, body, aim.abreast(body)) / way.length()).clamp(-1.0, 1.0).asin()
  turned = Aim { ..aim, heading: heading_of(way.y.atan2(way.x) - lean) }
  Aim { ..turned, strength: strength_for(turned, body, point) }
}

// Slides the arrow sideways until its line passes through `point`.
pub fn with_line_through(aim: Aim, body: Body, point: Vector) -> Aim {
  distance = sideways(aim, body, point)
  side = aim.forward().perpendicular() * (if distance < 0.0 { -1.0 } else { 1.0 })
  percent = (100.0 * distance / extent(body, side)).round()
  Aim { ..aim, offset: percent.to_int_clamped(-widest_offset, widest_offset) }
}

// A new arrow, drawn from a point on the piece.
pub fn drawn(body: Body, from: Vector, to: Vector) -> Aim {
  way = to - from
  level = Aim { heading: heading_of(way.y.atan2(way.x)) }
  is_central = sideways(level, body, from).abs() < snap
  aim = if is_central { level } else { with_line_through(level, body, from) }
  Aim { ..aim, strength: strength_for(aim, body, to) }
}

// How far a point is to the right of the piece's centre, as the person shoving sees it.
fn sideways(aim: Aim, body: Body, point: Vector) -> F64 {
  aim.forward().cross(point - body.pose.position)
}

fn strength_for(aim: Aim, body: Body, point: Vector) -> Strength {
  ahead = aim.forward().dot(point - body.pose.position)
  ((ahead - stub) / step).round().to_int_clamped(1, 100)
}
