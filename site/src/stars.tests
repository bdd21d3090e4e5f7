import vectors { vec2 }
import ./aim { Aim }
import ./job
import ./mover { solved }
import ./rooms
import ./samples { showroom }
import ./words

// The showroom's outline is 150 cm below the first sofa, and each point of strength is 7.5 cm.
fn stars_for(keeper: Aim, spare: Aim = Aim { strength: 100 }) -> List<Star> {
  var job = Job(showroom)
  for piece, aim in [keeper, spare] {
    job.shove(piece, aim)
    job.settle()
  }

  Star.all.filter(star => star.is_earned(job))
}

test "each star is earned by itself, and none until the room is done" {
  expect stars_for(Aim { heading: 90, strength: 20 }) == [:placed, :unscuffed, :centred]
  expect stars_for(Aim { heading: 90, strength: 21 }) == [:placed, :unscuffed]
  grazing = Aim { heading: 7, strength: 100 }
  expect stars_for(Aim { heading: 90, strength: 20 }, spare: grazing) == [:placed, :centred]
  expect stars_for(Aim { heading: 90, strength: 20 }, spare: Aim { strength: 5 }).is_empty()
}

test "a scuff from the first shove costs the star, however clean the last one is" {
  var job = Job(showroom)
  for (piece, aim) in [
    (1, Aim { heading: 7, strength: 100 }),
    (0, Aim { heading: 90, strength: 20 }),
  ] {
    job.shove(piece, aim)
    job.settle()
  }

  expect Star.all.filter(star => star.is_earned(job)) == [:placed, :centred]
}

// Room 9 has three keepers. One outline at a time is chalked a known distance from its keeper.
test "every keeper has to read 5 cm or less, to the nearest centimetre" {
  var room = rooms.all[8]
  (moved, (distance, shown, is_earned)) =
    (each(0..3), each((0.0, 0, true), (4.51, 5, true), (5.49, 5, true), (5.51, 6, false)))
  bodies = solved(room).bodies
  keeper = bodies.find_where(body => room.outlines[moved].accepts(body)) else panic("none is kept")
  room.outlines[moved].pose.position = bodies[keeper].pose.position + vec2(0.6, -0.8) * distance

  job = solved(room)
  expect job.is_done() and words.progress_of(job, keeper) == "Kept, {shown} cm off centre"
  expect Star.centred.is_earned(job) == is_earned
}

test "every room's solution is worth three stars" {
  expect earned(solved(rooms.all[each(0..rooms.all.size)])) == 3
}

test "no two rooms share a title, since that's what their stars are saved under" {
  expect Set.of(rooms.all.map(room => room.title)).size == rooms.all.size
}
