// Bouncing off walls that are made of several rectangles, and off several things at once.
import test_tabs { BrowserTab, css }
import ./aim { Aim, Heading, Offset }
import ./body { Body }
import ./fittings { Fitting }
import ./furniture { Kind }
import ./job { Job }
import ./layout { Block, Doorway, Layout, Placed, Spot }
import ./maker { choose, enter, open_editor, put }
import ./player { aim_and_shove, is_near, position }
import ./rooms
import ./samples { block }

fn open_with_only(name: Str) -> BrowserTab {
  tab = open_editor()
  tab.set_frame_rate(10)
  choose(tab, "Replace the draft", "An empty floor")
  choose(tab, "Add furniture", name)
  tab
}

// The piece is drawn with a transform that ends "rotate(DEGREES)".
fn expect_piece_at(tab: BrowserTab, x: F64, y: F64, degrees: F64) {
  transform = tab.attribute(css("#piece-0 .body"), "transform") else panic("it isn't drawn")
  turned = transform.cut_text("rotate(").1?.strip_suffix(")")?.to_float() else panic("no angle")
  expect turned.is_near(degrees, 0.1)
  expect is_near(position(tab, "#piece-0 .body"), x, y, within: 1.0)
}

// Each wall has its Left and its Width.
const flat_walls: List<List<(Int, Int)>> = [
  [(0, 900)],
  [(0, 450), (450, 450)],
  [(450, 450), (0, 450)],
  [(0, 400), (400, 500)],
  [(0, 500), (400, 500)],
]

test "a sofa comes off a join between two walls without turning" with test_tabs {
  tab = open_with_only("Mina’s sofa")
  for (left, width) in flat_walls[each(0..flat_walls.size)] {
    choose(tab, "Add fixture", "Wall")
    for (label, number) in [("Top", 100), ("Left", left), ("Width", width)] {
      enter(tab, label, "{number}")
    }
  }

  tab.click("Try it")
  for (direction, x, y) in [(-90, 450.0, 200.0), (-70, 586.0, 220.0)] {
    aim_and_shove(tab, direction, 100)
    expect_piece_at(tab, x, y, 0.0)
    expect tab.count(css(".scuff")) == 1
    tab.click("Undo")
  }
}

test "a sofa that meets both door jambs comes back as it does off the wall" with test_tabs {
  (from, to, scuffs) = each((0, 100, 1), (250, 350, 2))
  tab = open_with_only("Mina’s sofa")
  enter(tab, "Angle", "90")
  tab.click("Front door")
  for (label, number) in [("From", from), ("To", to)] { enter(tab, label, "{number}") }
  tab.click("Try it")
  aim_and_shove(tab, 0, 100)
  expect_piece_at(tab, 837.0, 300.0, 90.0)
  expect tab.count(css(".scuff")) == scuffs
}

test "an armchair that meets both walls of a corner at once comes straight back" with test_tabs {
  tab = open_with_only("Mina’s armchair")
  put(tab, "Mina’s armchair", 200, 200)
  tab.click("Try it")
  aim_and_shove(tab, -135, 100)
  expect_piece_at(tab, 79.0, 79.0, 0.0)
  expect tab.count(css(".scuff")) == 2
}

test "a wall and a counter whose fronts are flush are one flat face" with test_tabs {
  tab = open_with_only("Mina’s sofa")
  for (feature, left, top, width, height) in [
    ("Wall", 0, 100, 450, 20),
    ("Counter", 450, 30, 200, 90),
  ] {
    choose(tab, "Add fixture", feature)
    for (label, number) in [("Left", left), ("Top", top), ("Width", width), ("Height", height)] {
      enter(tab, label, "{number}")
    }
  }

  tab.click("Try it")
  aim_and_shove(tab, -90, 100)
  expect_piece_at(tab, 450.0, 200.0, 0.0)
  expect tab.count(css(".scuff")) == 1
}

fn lone(kind: Kind, spot: Spot, fittings: [Fitting; 4] = [Fitting.felt; 4]) -> Layout {
  Layout { pieces: [Placed { owner: :mina, kind, spot, fittings: fittings[..kind.legs().size] }] }
}

fn slid(plan: Layout, shove: Aim, piece: Int = 0) -> Job {
  var job = Job(plan.room())
  job.shove(piece, shove)
  job.settle()
  job
}

fn is_at(body: Body, x: F64, y: F64, degrees: F64, within: F64) -> Bool {
  is_near((body.pose.position.x, body.pose.position.y), x, y, within: within)
    and body.pose.angle.to_degrees().is_near(degrees, within)
}

type Small = Int where 0 <= it <= 60

// A stretch of wall. It may run on under the next one, and may be thicker at the back.
data Stretch { length: Small, overlap: Small, thicker: Small, turn_to_be_added: u8 }

// Its face is at y = 120 all the way across, and its joins are where the pieces hit it.
fn wall_of(stretches: [Stretch; 4]) -> List<Block> {
  var built = List<(u8, Block)>(), left = 0, right = 330
  for i, it in stretches {
    right = if i == 3 { 900 } else { right + 20 + it.length }
    width = min(right + it.overlap, 900) - left
    built.push((it.turn_to_be_added, block(:wall, left, 100 - it.thicker, width, 20 + it.thicker)))
    left = right
  }

  built.sorted_by(it => it.0).map(it => it.1)
}

test "a flat wall bounces a piece the same way, whatever rectangles it's made of" (
  stretches: [Stretch; 4],
  kind: Kind,
  fittings: [Fitting; 4],
  degrees: Heading,
  slant: Small,
  offset: Offset,
) {
  set_time_limit(120s)
  (turned, point) = each((0, 0), (degrees, offset))
  start = lone(kind, Spot { x: 450, y: 250, degrees: turned }, fittings: fittings)
  shove = Aim { heading: 240 + slant, offset: point, strength: 100 }
  plain = slid(Layout { ..start, blocks: [block(:wall, 0, 100, 900, 20)] }, shove)
  joined = slid(Layout { ..start, blocks: wall_of(stretches) }, shove)
  end = plain.bodies[0].pose
  expect is_at(joined.bodies[0], end.position.x, end.position.y, end.angle.to_degrees(), 0.01)
  expect joined.scuffs.size == plain.scuffs.size
}

fn halves(whole: Block, is_across: Bool) -> List<Block> {
  (width, height) = (whole.width / 2, whole.height / 2)
  if is_across {
    [
      Block { ..whole, height },
      Block { ..whole, top: whole.top + height, height: whole.height - height },
    ]
  } else {
    [
      Block { ..whole, width },
      Block { ..whole, left: whole.left + width, width: whole.width - width },
    ]
  }
}

test "no slide in any room changes if its fixtures are cut in two, and added in the other order" (
  number: u8,
  pick: u8,
  heading: Heading,
  offset: Offset,
  is_across: Bool,
) {
  set_time_limit(120s)
  plan = Layout.of(rooms.all[Int(number) % rooms.all.size])
  cut = Layout { ..plan, blocks: plan.blocks.flat_map(it => halves(it, is_across)).reversed() }
  (piece, shove) = (Int(pick) % plan.pieces.size, Aim { heading, offset, strength: 100 })
  expect slid(cut, shove, piece: piece).bodies == slid(plan, shove, piece: piece).bodies
}

// Each piece is the same on both sides of its path, and the door is anything from a centimetre too
// narrow on each side. The run-up decides how far it has sunk in by the tick that it's caught.
test "a piece that meets both door jambs alike comes straight back" (run_up: Small, harder: Small) {
  set_time_limit(120s)
  (kind, degrees, widest) = each((Kind.sofa, 90, 89), (Kind.desk, 90, 69), (Kind.armchair, 45, 58))
  half = each(50, widest - 4, widest - 2, widest - 1, widest)
  start = lone(kind, Spot { x: 750 + run_up, y: 300, degrees })
  door = Doorway { top: 300 - half, bottom: 300 + half }
  end = slid(Layout { ..start, door }, Aim { strength: 40 + harder }).bodies[0]
  expect end.pose.position.x < 900.0 and is_at(end, end.pose.position.x, 300.0, F64(degrees), 0.1)
}

// A link that has been sent is replayed when it's opened, so these ends mustn't drift.
test "a slide that touches one thing at a time ends where it always has" {
  for (number, piece, heading, offset, x, y, degrees) in [
    (0, 0, 200, 0, 120.01, 56.61, 0.0),
    (0, 0, 250, 40, 345.3, 99.78, 39.37),
    (0, 0, 340, -30, 694.92, 325.52, 136.26),
    (1, 0, 100, 20, 278.26, 290.84, 0.55),
    (2, 0, 20, -60, 787.72, 330.49, 142.55),
    (4, 0, 350, 50, 550.06, 127.57, -193.55),
    (4, 1, 300, 0, 683.41, 222.26, -267.3),
    (7, 2, 330, -20, 558.05, 169.31, -0.94),
    (8, 1, 300, 70, 812.95, 162.67, 123.54),
    (8, 2, 100, -45, 101.75, 509.41, -33.2),
  ] {
    job = slid(Layout.of(rooms.all[number]), Aim { heading, offset, strength: 100 }, piece: piece)
    expect not job.scuffs.is_empty() and is_at(job.bodies[piece], x, y, degrees, 0.01)
  }
}

// Each meets the two walls of a corner askew and in the same tick, so they push unequally.
test "a slide that touches two things at once ends where it always has" {
  for (kind, heading, x, y, degrees) in [
    (Kind.sofa, 235, 92.49, 44.79, 0.97),
    (Kind.sofa, 237, 92.78, 48.93, 1.95),
    (Kind.armchair, 220, 54.36, 55.46, -5.76),
    (Kind.armchair, 225, 69.21, 69.11, -7.05),
    (Kind.desk, 231, 75.28, 43.46, -3.51),
    (Kind.piano, 226, 75.63, 61.81, 3.42),
  ] {
    start = lone(kind, Spot { x: 200, y: 200, degrees: 20 })
    job = slid(start, Aim { heading, offset: 25, strength: 100 })
    expect is_at(job.bodies[0], x, y, degrees, 0.01)
  }
}
