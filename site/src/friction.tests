import ./floor { Door }
import ./furniture { Kind }
import ./geometry { Pose, pose, rect }

const bare = Floor(Door { top: 200.0, bottom: 400.0 })
const wheel = Fitting.wheel(:straight)

// Far from the gravel, and friction knows nothing of walls.
const start = pose(-5000.0, 0.0)

// Returns the sofa where it stops, measured from where it began. Its legs are listed back left,
// front left, front right and back right, for a sofa that's travelling along x.
fn slide(fittings: [Fitting], velocity: Vector, floor: Floor = bare, from: Pose = start) -> Body {
  var sofa = Body { kind: :sofa, pose: from, velocity }
  while not sofa.is_still() {
    slow(edit sofa, fittings, floor)
    sofa.coast()
  }

  sofa.pose.position -= from.position
  sofa
}

test "on four of a kind, a sofa goes straight, for the textbook's v² / 2μg" {
  for (fitting, distance) in [(Fitting.felt, 270.0), (Fitting.rubber, 51.0), (wheel, 573.0)] {
    stopped = slide([fitting; 4], vec2(300.0, 0.0)).pose
    expect stopped.position.x.is_near(distance, 3.0)
    expect stopped.position.y.abs() < 0.5 and stopped.angle.abs() < 0.01
  }
}

test "a wheel hardly moves across its track" {
  expect slide([wheel; 4], vec2(0.0, 300.0)).pose.position.y.is_near(35.0, 2.0)
  expect slide([Fitting.wheel(:sideways); 4], vec2(0.0, 300.0)).pose.position.y > 570.0
}

test "a sofa swings toward the side that has the rubber foot" {
  expect slide([:felt, :rubber, :felt, :felt], vec2(300.0, 0.0)).pose.angle < -0.3
  expect slide([:felt, :felt, :rubber, :felt], vec2(300.0, 0.0)).pose.angle > 0.3
}

test "a turned wheel steers, like a car's" {
  right = slide([wheel, :wheel(:right), :felt, :felt], vec2(300.0, 0.0)).pose
  expect right.position.y > 100.0 and right.angle > 1.0
  left = slide([:felt, :felt, :wheel(:left), wheel], vec2(300.0, 0.0)).pose
  expect left.position.y < -100.0 and left.angle < -1.0
}

test "a rug stops felt, and wheels roll over it" {
  carpeted = Floor(bare.door, rugs: [rect(-6000.0, -500.0, 0.0, 500.0)])
  expect slide([Fitting.felt; 4], vec2(300.0, 0.0), floor: carpeted).pose.position.x < 60.0
  expect slide([wheel; 4], vec2(300.0, 0.0), floor: carpeted).pose.position.x > 370.0
}

// At 300 cm/s, v² / 2μg is 45.9 cm / μ. Moving in ticks takes off half of the first one's 2.5 cm.
test "each fitting slides its own distance on a rug, and on the gravel" {
  (fitting, on_rug, on_gravel) =
    each((wheel, 381.0, 162.6), (Fitting.felt, 56.1, 162.6), (Fitting.rubber, 49.7, 49.7))
  (legs, velocity) = ([fitting; 4], vec2(300.0, 0.0))
  carpeted = Floor(bare.door, rugs: [rect(-6000.0, -500.0, 0.0, 500.0)])
  expect slide(legs, velocity, floor: carpeted).pose.position.x.is_near(on_rug, 0.5)
  expect slide(legs, velocity, from: pose(1100.0, 300.0)).pose.position.x.is_near(on_gravel, 0.5)
}

// The front legs reach the gravel after 48 cm and the back ones after 192, so μ is 0.17, then 0.225
// and then 0.28. At 400 cm/s, μ times the distance adds up to 81.5 cm, which leaves 146 for the
// last.
test "a sofa on its way out is slowed by the gravel, a pair of legs at a time" {
  stopped = slide([Fitting.felt; 4], vec2(400.0, 0.0), from: pose(800.0, 300.0))
  expect stopped.pose.position.x.is_near(192.0 + 146.0, 3.0)
}

test "a sofa with one side on a rug swings toward that side" {
  on_left = Floor(bare.door, rugs: [rect(-6000.0, -500.0, 0.0, 0.0)])
  expect slide([Fitting.felt; 4], vec2(300.0, 0.0), floor: on_left).pose.angle < -0.1
  on_right = Floor(bare.door, rugs: [rect(-6000.0, 0.0, 0.0, 500.0)])
  expect slide([Fitting.felt; 4], vec2(300.0, 0.0), floor: on_right).pose.angle > 0.1
}

test "every kind of piece slides as far as a sofa does, on three legs or four" (kind: Kind) {
  var body = Body { kind, pose: start, velocity: vec2(300.0, 0.0) }
  while not body.is_still() {
    slow(edit body, List.filled(kind.legs().size, Fitting.felt), bare)
    body.coast()
  }

  expect (body.pose.position.x - start.position.x).is_near(270.0, 3.0)
}

test "friction only ever takes energy away, until the piece stops" (
  kind: Kind,
  fittings: [Fitting; 4],
  speeds: [i8; 3],
) {
  velocity = vec2(F64(speeds[0]), F64(speeds[1])) * 3.0
  var body = Body { kind, pose: start, velocity, spin: F64(speeds[2]) / 30.0 }
  for _ in 0..1200 {
    if body.is_still() { break }
    before = body.energy()
    slow(edit body, fittings, bare)
    body.coast()
    expect body.energy() < before
  }

  expect body.is_still()
}
