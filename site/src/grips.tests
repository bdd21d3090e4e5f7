import ./layout { block, chalked, placed }
import ./rooms

fn held(layout: Layout, x: F64, y: F64, reach: F64 = 25.0) -> Thing? {
  hold_at(vec2(x, y), reach, :door, layout)?.thing
}

test "a press takes what's on top, then what it nearly hit, and only then a rug" {
  heaped = Layout {
    blocks: [block(:wall, 500, 0, 20, 600), block(:rug, 0, 0, 600, 600)],
    pieces: [placed(:mina, :desk, 200, 300), placed(:theo, :desk, 200, 330)],
    chalk: [chalked(:desk, 200, 300)],
  }

  expect held(heaped, 200.0, 315.0) == :piece(1) and held(heaped, 200.0, 280.0) == :piece(0)
  expect held(heaped, 200.0, 260.0) == :chalk(0)
  expect held(heaped, 480.0, 300.0) == :block(0) and held(heaped, 470.0, 300.0) == :block(1)
  expect held(heaped, 700.0, 300.0) is none and held(heaped, 890.0, 300.0) == :door
}

test "the smallest rectangle can be taken by its middle, even with a finger's reach" {
  small = Layout { blocks: [block(:wall, 100, 100, 20, 20)] }
  expect hold_at(vec2(110.0, 110.0), 70.0, :block(0), small)?.grip == :whole
  expect hold_at(vec2(150.0, 150.0), 70.0, :block(0), small)?.grip == :corner(:far, :far)
}

test "a piece that's far off the plan isn't under every press" {
  far = Layout { pieces: [placed(:mina, :desk, Int.max_value(), Int.max_value())] }
  expect held(far, 300.0, 300.0) is none
}

test "no drag of anything breaks a limit, and one that goes nowhere changes nothing" (
  number: u8,
  picks: [u8; 2],
  across: i16,
  down: i16,
) {
  before = Layout.of(rooms.all[Int(number) % rooms.all.size])
  all = things.all_in(before)
  thing = all[Int(picks[0]) % all.size]
  choices = handles(thing, before) + [Handle { grip: :whole, at: thing.corners(before)[0] }]
  handle = choices[Int(picks[1]) % choices.size]
  hold = Hold { thing, grip: handle.grip }
  after = hold.dragged(before, handle.at, handle.at + vec2(F64(across), F64(down)))
  expect after.broken_limit() is none and hold.dragged(before, handle.at, handle.at) == before
}
