import ./aim { Aim }
import ./furniture { Kind }
import ./layout { Chalked, Feature, Spot }
import ./mover { Try }
import ./rooms
import ./samples { block, chalked, first_layout, placed }

fn said(of: Layout) -> List<Text> { found_in(of).map(problem => problem.sentence(of)) }

fn with_theos_at(x: Int, y: Int, degrees: Int = 0) -> List<Text> {
  var moved = first_layout
  moved.pieces[1].spot = Spot { x, y, degrees }
  said(moved)
}

fn with_chalk_at(x: Int, y: Int, degrees: Int = 0) -> List<Text> {
  var moved = first_layout
  moved.chalk[0].spot = Spot { x, y, degrees }
  said(moved)
}

test "a copy of each room has no problem" {
  expect said(Layout.of(rooms.all[each(0..rooms.all.size)])).is_empty()
}

// Mina's sofa runs from (410, 208) to (590, 292).
test "two pieces may touch at any quarter turn, but not overlap by a centimetre" {
  (degrees, touching) = each((0, 334), (90, 382), (180, 334), (270, 382))
  expect with_theos_at(520, touching, degrees: degrees).is_empty()
  expect with_theos_at(520, touching - 1, degrees: degrees)
    == ["Mina’s sofa and Theo’s sofa overlap."]
}

test "pieces that cross overlap, though neither has a corner in the other" {
  expect with_theos_at(500, 250, degrees: 90) == ["Mina’s sofa and Theo’s sofa overlap."]
}

// A sofa is 180 by 84.
test "a sofa on the chalk's cross may be 5 cm over each edge of the floor, but no more" {
  (x, y, out_x, out_y) =
    each((85, 330, -1, 0), (815, 330, 1, 0), (300, 37, 0, -1), (300, 563, 0, 1))
  degrees = each(0, 180)
  expect with_chalk_at(x, y, degrees: degrees).is_empty()
  expect with_chalk_at(x + out_x, y + out_y, degrees: degrees)
    == ["Chalk for the sofa isn’t wholly on the floor."]
}

// Turned by 45°, a sofa's corner is 93.3 cm above its centre. In the floor's corner, 3 cm over one
// edge and 4 over the other is 5 cm off.
test "the 5 cm is measured straight from the floor to the sofa's furthest corner" {
  expect with_chalk_at(300, 89, degrees: 45).is_empty() and with_chalk_at(87, 38).is_empty()
  expect with_chalk_at(300, 88, degrees: 45).size == 1 and with_chalk_at(86, 38).size == 1
}

test "a piece in the doorway isn't on the floor, and nor is one that's far away" {
  expect with_theos_at(810, 400).is_empty()
  for x in [811, 2000, -2000, Int.max_value(), Int.min_value()] {
    expect with_theos_at(x, 400) == ["Theo’s sofa isn’t wholly on the floor."]
  }
}

// A sofa on the chalk ends at x = 290, and Mina's sofa begins at 410.
test "both may lie on a rug, but a piece may only touch any other rectangle, and chalk go 5 cm in" {
  feature = Feature.all[each(0..Feature.all.size)]
  var blocked = Layout { ..first_layout, blocks: [block(feature, 285, 270, 125, 30)] }
  expect said(blocked).is_empty()
  blocked.blocks.push(block(feature, 284, 270, 127, 30))
  expect said(blocked)
    == if feature == :rug {
      []
    } else {
      [
        "Mina’s sofa and {feature.label} 2 overlap.",
        "Chalk for the sofa and {feature.label} 2 overlap.",
      ]
    }
}

test "a fixture that's wholly under a piece overlaps it" {
  expect found_in(Layout { ..first_layout, blocks: [block(:wall, 490, 240, 20, 20)] })
    == [:overlap(:piece(0), :block(0))]
}

test "chalk may overlap other chalk, and a piece" {
  var crowded = first_layout
  crowded.pieces.push(placed(:mina, :desk, 200, 300))
  crowded.chalk.push(chalked(:desk, 250, 330))
  expect said(crowded).is_empty()
}

test "chalk needs a piece of its own kind, and a room needs furniture" {
  no_sofa = "Chalk for the sofa has no piece of its kind."
  expect said(Layout { ..first_layout, pieces: [placed(:mina, :desk, 500, 250)] }) == [no_sofa]
  expect said(Layout { ..first_layout, pieces: [] }) == [no_sofa, "The room has no furniture."]
  expect said(Layout {}) == ["The room has no furniture."]
}

test "a room that's finished before any shove has a problem, until something has to go" {
  kind = Kind.all[each(0..Kind.all.size)]
  var done = Layout { pieces: [placed(:theo, kind, 200, 300)], chalk: [chalked(kind, 200, 300)] }
  expect said(done) == ["The room is already finished, before any shove."]
  done.pieces.push(placed(:mina, kind, 700, 300))
  expect said(done).is_empty()
}

// Chalks each piece that has stopped indoors and clear of the doorway, and expects no objection.
fn chalk_where_they_stand(job: Job, plan: Layout) {
  doorway = Thing.door.corners(plan)
  for body in job.bodies {
    is_out = body.pose.position.x > floor.width
    if is_out or contact.between(body.corners(), doorway) is not none { continue }
    drawn = Layout { ..plan, chalk: [Chalked { kind: body.kind, spot: Spot.of(body.pose) }] }
    expect found_in(drawn).all(problem => problem == :already_finished)
  }
}

test "wherever a piece stops indoors, it can be chalked there" (number: u8, tries: [Try; 5]) {
  set_time_limit(120s)
  plan = Layout.of(rooms.all[Int(number) % rooms.all.size])
  var job = Job(plan.room())
  for attempt in tries {
    job.shove(attempt.refit(edit job), attempt.aim)
    job.settle()
    chalk_where_they_stand(job, plan)
  }
}

test "a sofa that's rammed into a gap a centimetre too narrow can be chalked where it sticks" {
  plan = Layout {
    pieces: [placed(:mina, :sofa, 420, 300)],
    blocks: [block(:wall, 520, 0, 320, 258), block(:wall, 520, 341, 380, 259)],
  }

  var job = Job(plan.room())
  job.shove(0, Aim { strength: 98 })
  job.settle()
  chalk_where_they_stand(job, plan)
}
