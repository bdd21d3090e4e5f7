// How the floor drags on each leg. Every veer and pivot in the game comes from this: each leg
// resists its own motion, up to a limit that depends on its fitting.
import vectors { vec2 }
import ./body { Body, tick }
import ./fittings { Fitting, Part }
import ./floor { Floor, Ground }
import ./geometry { Vector, direction }

const gravity = 981.0

// What one leg does changes the speed of the others, so they take turns until they agree.
const rounds = 12

// A piece that has less speed left than this, in centimetres a second, has stopped.
const crawl = 1.0

// These are coefficients of friction. A wheel's is for rolling, and across its track it has
// `wheel_grip`.
table drag(part: Part, ground: Ground) -> F64 {
  :wheel  | :boards => 0.08
  :wheel  | :rug    => 0.12
  :wheel  | :gravel => 0.28
  :felt   | :boards => 0.17
  :felt   | :rug    => 0.8
  :felt   | :gravel => 0.28
  :rubber | _       => 0.9
}

const wheel_grip = 1.3

// One leg's hold on the floor during a tick. The limits and `spent` are impulses.
type Grip { point: Vector, limit: F64, track: Track?, spent: Vector = Vector.zero() }

// The line that a wheel rolls along.
type Track { along: Vector, side_limit: F64 }

// Takes one tick's friction off a body's speed.
pub fn slow(edit body: Body, fittings: [Fitting], floor: Floor) {
  var grips = grips_of(body, fittings, floor)
  for _ in 0..rounds {
    for edit grip in grips {
      wanted = if grip.track is some(track) { grip.roll(body, track) } else { grip.skid(body) }
      body.push(grip.point, wanted - grip.spent)
      grip.spent = wanted
    }
  }

  if body.velocity.length() + body.spin.abs() * body.kind.reach < crawl { body.halt() }
}

fn grips_of(body: Body, fittings: [Fitting], floor: Floor) -> List<Grip> {
  legs = body.legs()
  load = body.kind.kilograms * gravity * tick / F64(legs.size)
  List.filled_by(legs.size, leg => {
    limit = load * drag(fittings[leg].part(), floor.ground_at(legs[leg]))
    Grip { point: legs[leg], limit, track: track_of(fittings[leg], body.pose.angle, load) }
  })
}

fn track_of(fitting: Fitting, angle: F64, load: F64) -> Track? {
  :wheel(tilt) = fitting else return none
  Track { along: direction(angle + tilt.degrees.to_radians()), side_limit: load * wheel_grip }
}

// The impulse that would hold this leg still, if nothing limited it. A leg gives most at right
// angles to the line from the centre, so dividing by that never overshoots.
fn Grip.hold(self, body: Body) -> Vector {
  across = (@point - body.pose.position).perpendicular().normalize_or_zero()
  @spent - body.velocity_at(@point) / body.give(@point, across)
}

// Felt and rubber resist equally in every direction.
fn Grip.skid(self, body: Body) -> Vector {
  wanted = @hold(body)
  size = wanted.length()
  if size > @limit { wanted * (@limit / size) } else { wanted }
}

// A wheel has one limit along its track, and a much higher one across it.
fn Grip.roll(self, body: Body, track: Track) -> Vector {
  wanted = @hold(body)
  rolling = wanted.dot(track.along).clamp(-@limit, @limit)
  sideways = track.along.cross(wanted).clamp(-track.side_limit, track.side_limit)
  vec2(rolling, sideways).rotate(track.along)
}
