import vectors { vec2 }
import ./floor { Door, wall }
import ./furniture { Kind }
import ./geometry { pose }
import ./mover { deepest_overlap }

const house = Floor(Door { top: 220.0, bottom: 380.0 }, inside: [wall(440.0, 0.0, 460.0, 150.0)])
const on_felt: List<List<Fitting>> = List.filled(3, List.filled(4, Fitting.felt))

fn settle(edit bodies: List<Body>) -> List<Bump> {
  var bumps = List<Bump>()
  while not bodies.all(body => body.is_still()) {
    bumps.extend(advance(edit bodies, on_felt, house))
  }

  bumps
}

fn sofa(x: F64, y: F64, speed: F64 = 0.0) -> Body {
  Body { kind: :sofa, pose: pose(x, y), velocity: vec2(speed, 0.0) }
}

test "a sofa that meets a wall squarely bounces straight back" {
  var bodies: List<Body> = [sofa(700.0, 500.0, speed: 400.0)]
  bumps = settle(edit bodies)
  expect bumps.size == 1 and bumps[0].against == :fixture

  // It arrives at 351 cm/s and leaves at a quarter of that, which felt stops in 23 cm.
  expect bumps[0].speed.is_near(351.0, 3.0)
  expect bodies[0].pose.position.x.is_near(810.0 - 23.0, 1.5)
  expect bodies[0].pose.angle.abs() < 0.01
}

test "one sofa knocks another along" {
  var bodies: List<Body> = [sofa(100.0, 500.0, speed: 400.0), sofa(290.0, 500.0)]
  bumps = settle(edit bodies)
  expect bumps.size == 1 and bumps[0].against == :furniture

  // They meet at 396 cm/s, and go on at 3/8 and 5/8 of that.
  expect bodies[0].pose.position.x.is_near(110.0 + 66.0, 4.0)
  expect bodies[1].pose.position.x.is_near(290.0 + 184.0, 4.0)
}

test "a sofa that has gone doesn't block the door for the next" {
  var bodies: List<Body> = [sofa(1015.0, 300.0), sofa(780.0, 300.0, speed: 420.0)]
  expect settle(edit bodies).is_empty()
  expect bodies.all(body => body.is_gone())
}

test "a sofa that's broadside on doesn't fit through the door" {
  var bodies: List<Body> = [
    Body { ..sofa(800.0, 300.0, speed: 500.0), pose: pose(800.0, 300.0, degrees: 90.0) },
  ]
  _ = settle(edit bodies)
  expect bodies[0].corners().all(corner => corner.x < 901.0)
}

test "a sofa can't get round the side of the house from outdoors" {
  var bodies: List<Body> = [sofa(1050.0, each(-300.0, 900.0), speed: -500.0)]
  expect settle(edit bodies).size == 1 and bodies[0].is_gone()
}

// It starts just clear of the wall and well away from the door, and is slow enough to stay there.
test "a piece that's outdoors has gone once it stops, however it meets the front of the house" (
  kind: Kind,
  fittings: [Fitting; 4],
  degrees: u16,
  speeds: [i8; 3],
) {
  var body = Body { kind, pose: pose(0.0, each(-100.0, 700.0), degrees: F64(degrees)) }
  body.pose.position.x = 920.01 - (body.corners().map(it => it.x).min() else panic("no corners"))
  body.velocity = vec2(F64(speeds[0]), F64(speeds[1])) / 2.0
  body.spin = F64(speeds[2]) / 100.0

  var bodies: List<Body> = [body]
  while not bodies[0].is_still() { _ = advance(edit bodies, [fittings.map(it => it)], house) }
  expect bodies[0].is_gone()
}

test "pushing a sofa that stands against a wall bumps the wall in the same tick" {
  var bodies: List<Body> = [sofa(810.0, 500.0), sofa(630.0, 500.0, speed: 300.0)]
  bumps = advance(edit bodies, on_felt, house)
  expect bumps.size > 1 and (bumps[0].against, bumps[1].against) == (:furniture, :fixture)
}

// The two at rest are put anywhere near the inner wall, even into it or into each other.
test "pieces at rest make no difference to a slide that's nowhere near them, and don't move" (
  kinds: [Kind; 2],
  places: [[i8; 3]; 2],
  speed: u8,
) {
  resting = List.filled_by(2, i => {
    (x, y, degrees) = (F64(places[i][0]), F64(places[i][1]), F64(places[i][2]))
    Body { kind: kinds[i], pose: pose(450.0 + x, 150.0 + y, degrees: degrees) }
  })

  var alone: List<Body> = [sofa(750.0, 500.0, speed: F64(speed))]
  var together = resting + alone
  expect settle(edit together) == settle(edit alone)
  expect together == resting + alone
}

test "however they're thrown about, pieces lose energy, never overlap and soon stop" (
  fittings: [[Fitting; 4]; 3],
  speeds: [[i8; 3]; 3],
) {
  fitted = fittings.map(legs => legs.map(it => it))
  var bodies: List<Body> = [
    sofa(760.0, 300.0),
    Body { kind: :piano, pose: pose(330.0, 260.0, degrees: 30.0) },
    Body { kind: :armchair, pose: pose(560.0, 200.0) },
  ]

  for i, edit body in bodies {
    body.velocity = vec2(F64(speeds[i][0]), F64(speeds[i][1])) * 4.0
    body.spin = F64(speeds[i][2]) / 25.0
  }

  for _ in 0..1200 {
    if bodies.all(body => body.is_still()) { break }
    before = bodies.sum(body => body.energy())
    _ = advance(edit bodies, fitted, house)
    expect bodies.sum(body => body.energy()) < before
    expect deepest_overlap(bodies, house) < 1.0
  }

  expect bodies.all(body => body.is_still())
}

type Pinch = Int where -1 <= it <= 4

// The gap's sides are within a few centimetres of the sofa's own. Any shove can bring it there at
// any point in a tick, so each gap is tried from several starts.
test "a sofa that's rammed into a narrow gap is never more than 2 cm into its walls" (
  above: Pinch,
  below: Pinch,
  slant: Pinch,
) {
  set_time_limit(120s)
  passage = Floor(house.door, inside: [
    wall(520.0, 0.0, 840.0, 258.0 + F64(above)),
    wall(520.0, 342.0 - F64(below), 840.0, 600.0),
  ])

  for start in 420..425 {
    var bodies: List<Body> = [Body { ..sofa(F64(start), 300.0), velocity: vec2(500.0, F64(slant)) }]
    while not bodies[0].is_still() {
      _ = advance(edit bodies, on_felt, passage)
      expect deepest_overlap(bodies, passage) <= 2.0
    }
  }
}
