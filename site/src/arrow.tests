import vectors { vec2 }
import ./furniture { Kind }
import ./geometry { pose }

const sofa = Body { kind: :sofa, pose: pose(300.0, 200.0) }

test "a handle that's put back where it was leaves the aim alone" (kind: Kind, turn: u8, aim: Aim) {
  body = Body { kind, pose: pose(300.0, 200.0, degrees: F64(turn)) }
  expect with_tip_at(aim, body, tip(aim, body)) == aim
  expect with_line_through(aim, body, tail(aim, body)) == aim
}

test "a new arrow goes through the point where it began" {
  down = drawn(sofa, vec2(345.0, 180.0), vec2(345.0, 350.0))
  expect down == Aim { heading: 90, offset: -50, strength: 40 }
  nearly_central = drawn(sofa, vec2(340.0, 204.0), vec2(-900.0, 204.0))
  expect nearly_central == Aim { heading: 180, offset: 0, strength: 100 }
}

test "any drag at all gives an aim" (aim: Aim, x: i16, y: i16) {
  point = sofa.pose.position + vec2(F64(x), F64(y))
  expect with_tip_at(aim, sofa, point).offset == aim.offset
  expect with_line_through(aim, sofa, point).heading == aim.heading
  expect drawn(sofa, point, point).heading == 0
}
