import vectors { vec2 }
import ./furniture { Kind }
import ./geometry { encloses, pose, widened }

const sofa = Body { kind: :sofa, pose: pose(300.0, 200.0) }

fn launched(aim: Aim, from: Body = sofa) -> Body {
  var body = from
  aim.launch(edit body)
  body
}

test "the hands go on the side that faces away from the shove" {
  expect (Aim {}.hands(sofa) - vec2(210.0, 200.0)).length() < 1e-6
  expect (Aim { offset: 50 }.hands(sofa) - vec2(210.0, 221.0)).length() < 1e-6
  expect (Aim { heading: 90, offset: 50 }.hands(sofa) - vec2(255.0, 158.0)).length() < 1e-6
}

test "the hands are always on the edge, and push into the piece" (kind: Kind, turn: u8, aim: Aim) {
  body = Body { kind, pose: pose(300.0, 200.0, degrees: F64(turn)) }
  hands = aim.hands(body)
  expect encloses(widened(body.corners(), 0.01), hands)
  expect not encloses(body.corners(), hands - aim.forward() * 0.1)
}

test "a shove through the middle gives no spin, and one on the left spins it clockwise" {
  straight = launched(Aim { strength: 100 })
  expect straight.velocity.x.is_near(500.0, 1e-6) and straight.spin == 0.0
  expect launched(Aim { offset: -50 }).spin > 0.0 and launched(Aim { offset: 50 }).spin < 0.0
}

test "strength alone decides a shove's energy" (kind: Kind, aim: Aim) {
  energy = launched(aim, from: Body { ..sofa, kind }).energy()
  expect energy.is_near(75_000.0 * F64(aim.strength), 0.01)
}
