import ./layout
import ./rooms
import ./samples { block, chalked, first_layout, placed }

fn held(layout: Layout, x: F64, y: F64, reach: F64 = 25.0) -> Thing? {
  hold_at(vec2(x, y), reach, :door, layout, is_finger: true)?.thing
}

test "a finger takes what's on top, or else what it nearly hit" {
  heaped = Layout {
    blocks: [block(:wall, 500, 0, 20, 600), block(:rug, 0, 0, 600, 600)],
    pieces: [placed(:mina, :desk, 200, 300), placed(:theo, :desk, 200, 330)],
    chalk: [chalked(:desk, 200, 300)],
  }

  expect held(heaped, 200.0, 315.0) == :piece(1) and held(heaped, 200.0, 280.0) == :piece(0)
  expect held(heaped, 200.0, 260.0) == :chalk(0)
  expect held(heaped, 480.0, 300.0) == :block(0) and held(heaped, 470.0, 300.0) == :block(1)
  expect held(heaped, 700.0, 300.0) is none and held(heaped, 890.0, 300.0) == :door
}

// The finger is on the rug, 10 cm below the other rectangle.
test "the only near miss that beats bare rug is on a thin wall that crosses it" {
  rug = block(:rug, 300, 300, 300, 200)
  for (other, y, taken) in [
    (block(:wall, 350, 320, 200, 40), 370.0, 1),
    (block(:wall, 350, 319, 200, 41), 370.0, 0),
    (block(:counter, 350, 340, 200, 20), 370.0, 0),
    (block(:wall, 350, 281, 200, 20), 311.0, 1),
    (block(:wall, 350, 280, 200, 20), 310.0, 0),
  ] {
    expect held(Layout { blocks: [rug, other] }, 450.0, y) == :block(taken)
  }
}

test "on bare floor, a near miss takes a rug only if there's nothing else in reach" {
  apart = Layout { blocks: [block(:rug, 100, 100, 100, 100), block(:cartons, 230, 100, 50, 50)] }
  expect held(apart, 210.0, 120.0) == :block(1) and held(apart, 202.0, 120.0) == :block(0)
}

test "the smallest rectangle can be taken by its middle, even with a finger's reach" {
  small = Layout { blocks: [block(:wall, 100, 100, 20, 20)] }
  expect hold_at(vec2(110.0, 110.0), 70.0, :block(0), small)?.grip == :whole
  expect hold_at(vec2(150.0, 150.0), 70.0, :block(0), small)?.grip == :corner(:far, :far)
}

test "a piece that's far off the plan isn't under every press" {
  far = Layout { pieces: [placed(:mina, :desk, Int.max_value(), Int.max_value())] }
  expect held(far, 300.0, 300.0) is none
}

test "no drag of anything breaks a limit, and one that goes nowhere changes nothing" (
  number: u8,
  picks: [u8; 2],
  across: i16,
  down: i16,
) {
  before = Layout.of(rooms.all[Int(number) % rooms.all.size])
  all = things.all_in(before)
  thing = all[Int(picks[0]) % all.size]
  choices = handles(thing, before) + [Handle { grip: :whole, at: thing.corners(before)[0] }]
  handle = choices[Int(picks[1]) % choices.size]
  hold = Hold { thing, grip: handle.grip }
  after = hold.dragged(before, handle.at, handle.at + vec2(F64(across), F64(down)))
  expect after.broken_limit() is none and hold.dragged(before, handle.at, handle.at) == before
}

type Length = Int where 20 <= it <= 200
type Reach = Int where 10 <= it <= 80

// Rectangles, heaped up round the first draft's sofas.
data Heap { blocks: [(layout.Feature, u8, u8, Length, Length); 3], rugs: [(u8, u8, Length); 2] }

fn Heap.layout(self) -> Layout {
  rugs = @rugs.map(((x, y, side)) => block(:rug, 250 + Int(x), 140 + Int(y), side, side))
  others = @blocks.map(((feature, x, y, w, h)) => block(feature, 250 + Int(x), 140 + Int(y), w, h))
  Layout { ..first_layout, blocks: rugs[..1] + others + rugs[1..] }
}

// Paints the plan as the editor does, from the floor up, and gives what shows at one point.
fn drawn_at(point: Vector, selected: Thing, plan: Layout) -> Hold? {
  blocks = List.filled_by(plan.blocks.size, i => (Thing.block(i), plan.blocks[i].feature == :rug))
  coats = blocks.filter(it => it.1).map(it => it.0)
    + blocks.filter(it => not it.1).map(it => it.0)
    + List.filled_by(plan.chalk.size, i => Thing.chalk(i))
    + List.filled_by(plan.pieces.size, i => Thing.piece(i))

  var seen: Hold? = none
  for thing in coats {
    if geometry.encloses(thing.corners(plan), point) { seen = Hold { thing, grip: :whole } }
  }

  // A handle is 17 cm in radius, and has a line 2.5 cm thick round it.
  for handle in handles(selected, plan) {
    if (handle.at - point).length() <= 18.25 { seen = Hold { thing: selected, grip: handle.grip } }
  }

  seen
}

fn is_a(feature: layout.Feature, hold: Hold?, plan: Layout) -> Bool {
  hold?.thing is some(:block(i)) and plan.blocks[i].feature == feature
}

test "wherever something is drawn, a press takes that, and nothing that's only near" (
  heap: Heap,
  pick: u8,
  reach: Reach,
) {
  plan = heap.layout()
  all = things.all_in(plan)
  selected = all[Int(pick) % all.size]
  for x in 230..730 by 23 {
    for y in 120..600 by 23 {
      point = vec2(F64(x) + 0.5, F64(y) + 0.5)
      seen = drawn_at(point, selected, plan) else continue
      expect hold_at(point, F64(reach), selected, plan) == seen

      // A finger may take a wall in place of a rug that isn't selected.
      touched = hold_at(point, F64(reach), selected, plan, is_finger: true)
      expect touched == seen
        or (seen.thing != selected and is_a(:rug, seen, plan) and is_a(:wall, touched, plan))
    }
  }
}
