// A shove: where the hands go, which way they push, and how hard.
import ./body { Body }
import ./geometry { Vector, beyond_edge, direction, outward }

pub const widest_offset = 90

// Degrees clockwise from the right of the plan.
pub type Heading = Int where 0 <= it < 360

// How far the hands are from the middle toward the piece's side, as a percentage. It's positive to
// the right, as the person shoving sees it.
pub type Offset = Int where -widest_offset <= it <= widest_offset

pub type Strength = Int where 1 <= it <= 100

pub data Aim { heading: Heading = 0, offset: Offset = 0, strength: Strength = 30 }

// The energy of the hardest shove, which sends a sofa off at five metres a second. Strength is a
// share of energy and not of speed, so twice the strength slides a piece twice as far.
const full_energy = 7_500_000.0

// Two hands steady a piece, so it gets only this share of the twist that one finger would give it.
const twist = 0.35

pub fn heading_of(radians: F64) -> Heading {
  radians.to_degrees().round().to_int_clamped().floor_mod(360)
}

pub fn Aim.forward(self) -> Vector { direction(F64(@heading).to_radians()) }

// How far the piece sticks out from its centre in some direction.
pub fn extent(body: Body, toward: Vector) -> F64 {
  body.corners().map(corner => (corner - body.pose.position).dot(toward)).max() else 0.0
}

// The point where the line of the shove passes the piece's centre.
pub fn Aim.abreast(self, body: Body) -> Vector {
  side = @forward().perpendicular() * F64(@offset).sign()
  body.pose.position + side * (extent(body, side) * F64(@offset.abs()) / 100.0)
}

// The point where the line of the shove enters the piece, which is always on its edge.
pub fn Aim.hands(self, body: Body) -> Vector {
  (corners, from, forward) = (body.corners(), @abreast(body), @forward())
  var entry = -body.kind.reach
  for edge in 0..corners.size {
    approach = -outward(corners, edge).dot(forward)
    if approach > 1e-9 {
      entry = max(entry, beyond_edge(corners, edge, from) / approach)
    }
  }

  from + forward * entry
}

pub fn Aim.launch(self, edit body: Body) {
  point = body.pose.position.mix(@hands(body), twist)
  energy = full_energy * F64(@strength) / 100.0
  impulse = (2.0 * energy / body.give(point, @forward())).sqrt()
  body.push(point, @forward() * impulse)
}
