import ./contact
import ./floor { cleared, outdoors_x }
import ./job { Job }
import ./mover { Try, deepest_overlap, solved }

test "every room can be done, with the parts in its box" {
  room = all[each(0..all.size)]
  expect not Job(room).is_done() and solved(room).is_done()
}

test "each kind in a room has one outline, and one piece or two" {
  room = all[each(0..all.size)]
  for piece in room.pieces {
    expect room.outlines.count(outline => outline.kind == piece.kind) == 1
    expect room.pieces.count(other => other.kind == piece.kind) <= 2
    expect room.pieces.count(other => other.name() == piece.name()) == 1
  }
}

test "nothing starts inside anything else, and no chalk runs under a wall" {
  room = all[each(0..all.size)]
  obstacles = room.floor.obstacles.map(obstacle => obstacle.area.corners())
  pieces = Job(room).bodies.map(body => body.corners())
  for i, piece in pieces {
    expect (obstacles + pieces[..i]).all(other => contact.between(piece, other) is none)
  }

  for outline in room.outlines {
    expect obstacles.all(obstacle => contact.between(outline.chalk(), obstacle) is none)
  }
}

test "on the felt that it came on, neither chair gets across Granny's rug" (aim: Aim) {
  (piece, heading) = (each(0, 1), each(0, aim.heading))
  var job = Job(rug)
  job.shove(piece, Aim { ..aim, heading, strength: 100 })
  job.settle()
  expect job.bodies.all(body => body.pose.position.x < rug.floor.rugs[0].right)
}

test "on the rubber that it came on, neither piano gets to the chalk or the door" (aim: Aim) {
  piece = each(0, 1)
  var job = Job(two_pianos)
  job.shove(piece, Aim { ..aim, strength: 100 })
  job.settle()
  expect job.status(piece) == :missed
}

test "among the odds and ends, there's no spare felt and some leg has to wear rubber" {
  fitted = odds_and_ends.pieces.flat_map(piece => piece.fittings)
  expect odds_and_ends.spares.felts == 0
  expect fitted.count(fitting => fitting == :rubber) > odds_and_ends.spares.wheels
}

test "whatever is tried, the front door is the only way out, and a slide is soon over" (
  number: u8,
  tries: [Try; 5],
) {
  var job = Job(all[Int(number) % all.size])
  door = job.room.floor.door
  for attempt in tries {
    attempt.make(edit job)

    // This is ten seconds.
    for _ in 0..1200 {
      if job.is_still() { break }
      job.advance()
      for body in job.bodies {
        centre = body.pose.position
        if centre.x > outdoors_x { continue }
        expect rect(0.0, 0.0, 900.0, 600.0).has(centre)
          or rect(900.0, door.top, 920.0, door.bottom).has(centre)
      }
    }

    expect job.is_still()
  }
}

test "whatever is tried, a room is unscuffed exactly when its walls and fixtures made no difference" (
  number: u8,
  tries: [Try; 5],
) {
  room = all[Int(number) % all.size]
  var job = Job(room), unwalled = Job(Room { ..room, floor: cleared(room.floor) })
  for attempt in tries {
    attempt.make(edit job)
    attempt.make(edit unwalled)
    job.settle()
    unwalled.settle()
    expect job.scuffs.is_empty() == (job.bodies == unwalled.bodies)
  }
}

// Plays out a slide, and checks each tick of it.
fn watch_slide(edit job: Job) {
  gone = job.bodies.filter(body => body.is_gone())
  while not job.is_still() {
    before = job.bodies.sum(body => body.energy())
    job.advance()
    expect job.bodies.sum(body => body.energy()) < before
    expect deepest_overlap(job.bodies, job.room.floor) < 1.0
  }

  expect gone.all(body => job.bodies.has(body))
}

test "whatever is tried, only a shove adds energy, nothing overlaps, and what has gone stays gone" (
  number: u8,
  tries: [Try; 5],
) {
  set_time_limit(120s)
  var job = Job(all[Int(number) % all.size])
  for attempt in tries {
    if not attempt.make(edit job) { continue }
    energy = job.bodies.sum(body => body.energy())
    expect energy.is_near(75_000.0 * F64(attempt.aim.strength), 0.01)
    watch_slide(edit job)
  }
}

// Generated games seldom trap one piece between another and a wall, so this came from a long
// search.
test "nothing overlaps even when the piano rams other furniture into a wall" {
  (felt, across) = (Fitting.felt, Fitting.wheel(:sideways))
  var job = Job(moving_day)
  for attempt in [
    Try { piece: 2, fittings: [felt; 4], aim: Aim { heading: 152, offset: 86, strength: 47 } },
    Try { piece: 1, fittings: [felt; 4], aim: Aim { heading: 127, offset: 75, strength: 83 } },
    Try { piece: 4, fittings: [felt; 4], aim: Aim { heading: 220, offset: 81, strength: 100 } },
    Try {
      piece: 0,
      fittings: [across, felt, across, felt],
      aim: Aim { heading: 92, offset: -54, strength: 100 },
    },
  ] {
    expect attempt.make(edit job)
    watch_slide(edit job)
  }
}
