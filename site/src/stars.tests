import ./aim { Aim }
import ./job { showroom }
import ./rooms

// The showroom's outline is 150 cm below the first sofa, and each point of strength is 7.5 cm.
fn stars_for(keeper: Aim, spare: Aim = Aim { strength: 100 }) -> List<Star> {
  var job = Job(showroom)
  for piece, aim in [keeper, spare] {
    job.shove(piece, aim)
    job.settle()
  }

  Star.all.filter(star => star.is_earned(job))
}

test "each star is earned by itself, and none until the room is done" {
  expect stars_for(Aim { heading: 90, strength: 20 }) == [:placed, :unscuffed, :centred]
  expect stars_for(Aim { heading: 90, strength: 21 }) == [:placed, :unscuffed]
  grazing = Aim { heading: 7, strength: 100 }
  expect stars_for(Aim { heading: 90, strength: 20 }, spare: grazing) == [:placed, :centred]
  expect stars_for(Aim { heading: 90, strength: 20 }, spare: Aim { strength: 5 }).is_empty()
}

test "every room's solution is worth three stars" {
  expect earned(rooms.solved(rooms.all[each(0..rooms.all.size)])) == 3
}

test "no two rooms share a title, since that's what their stars are saved under" {
  expect Set.of(rooms.all.map(room => room.title)).size == rooms.all.size
}
