import ./floor { Fixture, Floor, Obstacle, wall }
import ./geometry { pose, rect }
import ./goal { Outline }
import ./room { Piece }
import ./samples { felt, showroom }

// On felt, each point of strength is worth 7.5 cm.
const down_to_outline = Aim { heading: 90, strength: 20 }
const up_to_outline = Aim { heading: 270, strength: 20 }
const to_street = Aim { strength: 100 }

fn after(shoves: [(Int, Aim)], room: Room = showroom) -> Job {
  var job = Job(room)
  for (piece, aim) in shoves {
    expect job.shove(piece, aim)
    job.settle()
  }

  job
}

test "either sofa may be the one that's kept" {
  minas = after([(0, down_to_outline), (1, to_street)])
  expect minas.is_done() and (minas.status(0), minas.status(1)) == (:kept, :gone)
  theos = after([(0, to_street), (1, up_to_outline)])
  expect theos.is_done() and (theos.status(0), theos.status(1)) == (:gone, :kept)
}

test "the job isn't done with the spare indoors, or with both outside" {
  expect not after([(0, down_to_outline)]).is_done()
  both_out = after([(0, to_street), (1, to_street)])
  expect not both_out.is_done() and both_out.first_ready() is none
}

test "sliding through the outline doesn't count" {
  var job = Job(showroom), was_inside = false
  job.shove(0, Aim { heading: 90, strength: 25 })
  while not job.is_still() {
    expect job.status(0) == :sliding
    if showroom.outlines[0].corners_outside(job.bodies[0]).is_empty() { was_inside = true }
    job.advance()
  }

  expect was_inside and job.status(0) == :missed
}

test "a keeper that's knocked off its outline is no longer accepted" {
  job = after([(0, down_to_outline), (1, Aim { heading: 270, strength: 40 })])
  expect job.status(0) == :missed and job.scuffs.is_empty()
}

test "nothing can be changed during a slide, and a piece has only one shove" {
  var job = Job(showroom)
  job.shove(0, Aim { strength: 10 })
  expect not job.shove(1, to_street) and not job.fit(1, 0, :wheel(:straight))
  job.settle()
  expect not job.shove(0, to_street) and not job.fit(0, 0, :wheel(:straight))
  expect job.first_ready() == 1 and job.fit(1, 0, :wheel(:straight))
}

test "hitting a wall leaves one scuff, where it hit" {
  job = after([(0, Aim { heading: 180, strength: 80 })])
  expect job.scuffs.size == 1
  expect job.scuffs[0].x.is_near(0.0, 3.0) and job.scuffs[0].y.is_near(150.0, 1.0)
}

// The weakest shove slides a sofa 7.3 cm, so it crosses a gap of 7.2 at about 5 cm/s.
test "the gentlest touch on any fixture leaves a scuff, and stopping just short leaves none" (
  fixture: Fixture,
) {
  for (gap, scuffs) in [(0.0, 1), (5.0, 1), (7.2, 1), (7.4, 0)] {
    obstacle = Obstacle { fixture, area: rect(590.0 + gap, 0.0, 700.0, 300.0) }
    room = Room { ..showroom, floor: Floor(showroom.floor.door, inside: [obstacle]) }
    expect after([(0, Aim { strength: 1 })], room: room).scuffs.size == scuffs
  }
}

test "a scuff stays through later shoves, which add their own" {
  to_wall = Aim { heading: 180, strength: 80 }
  first = after([(0, to_wall)]).scuffs
  expect first.size == 1 and after([(0, to_wall), (1, to_street)]).scuffs == first
  both = after([(0, to_wall), (1, to_wall)]).scuffs
  expect both.size == 2 and both[0] == first[0] and both[1].y.is_near(450.0, 1.0)
}

test "knocks on the two sides of a thin wall share a scuff, and on a thick one they don't" {
  for (thickness, scuffs) in [(25.0, 1), (35.0, 2)] {
    between = wall(300.0, 290.0, 700.0, 290.0 + thickness)
    room = Room { ..showroom, floor: Floor(showroom.floor.door, inside: [between]) }
    expect after([(0, down_to_outline), (1, up_to_outline)], room: room).scuffs.size == scuffs
  }
}

test "a piece that's knocked into a wall leaves a scuff too" {
  job = after([(0, Aim { heading: 90, strength: 100 })])
  expect job.scuffs.size == 1 and job.scuffs[0].y.is_near(600.0, 3.0)
}

// A full shove sends Mina's sofa into Theo's, which goes out of the door. Hers stops at x = 724.
const queue = Room {
  ..showroom,
  pieces: [
    Piece { owner: :mina, kind: :sofa, start: pose(610.0, 300.0), fittings: felt },
    Piece { owner: :theo, kind: :sofa, start: pose(800.0, 300.0), fittings: felt },
  ],
  outlines: [Outline { kind: :sofa, pose: pose(724.0, 300.0) }],
}

test "a spare that's knocked out of the door needs no shove of its own" {
  job = after([(0, to_street)], room: queue)
  expect job.is_shoved == [true, false] and (job.status(0), job.status(1)) == (:kept, :gone)
  expect job.is_done()
}

// They meet at 496 cm/s. The sofa goes on at 214 cm/s for 138 cm, and the desk at 338 for 343.
test "a keeper that's knocked onto its chalk needs no shove of its own, and then gets none" {
  room = Room {
    ..showroom,
    pieces: [
      Piece { owner: :mina, kind: :sofa, start: pose(100.0, 300.0), fittings: felt },
      Piece { owner: :theo, kind: :desk, start: pose(270.0, 300.0), fittings: felt },
    ],
    outlines: [
      Outline { kind: :sofa, pose: pose(248.0, 300.0) },
      Outline { kind: :desk, pose: pose(613.0, 300.0) },
    ],
  }

  var job = after([(0, to_street)], room: room)
  expect job.is_shoved == [true, false] and (job.status(0), job.status(1)) == (:kept, :kept)
  expect job.is_done() and job.first_ready() is none
  expect not job.fit(1, 0, :wheel(:straight)) and not job.shove(1, to_street)
}

test "a piece that's knocked outdoors can't be refitted or shoved, though the room isn't done" {
  var job = after([(0, to_street)], room: Room {
    ..queue,
    outlines: [Outline { kind: :sofa, pose: pose(200.0, 300.0) }],
  })

  expect job.status(1) == :gone and not job.is_shoved[1] and not job.is_done()
  expect not job.is_ready(1) and job.first_ready() is none
  expect not job.fit(1, 0, :wheel(:straight)) and not job.shove(1, Aim { heading: 180 })
}

test "a piece that's knocked about indoors still has its shove" {
  var job = after([(0, Aim { strength: 20 })], room: queue)
  expect job.bodies[1].pose.position.x > 820.0 and job.status(1) == :waiting
  expect job.fit(1, 0, :wheel(:straight)) and job.shove(1, to_street)
}
