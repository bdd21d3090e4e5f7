// How a made room was finished, and the hint that does it again.
import ./aim { Aim }
import ./fittings { Fitting, Kit, Part }
import ./geometry { Pose }
import ./job { Job }
import ./room { Move, Room }
import ./tries { Tries }

// `fitted` is what every piece was wearing at that moment, since it may be knocked, or may be
// holding a part. It's the same size however many refits led up to it.
pub data Shove { piece: Int, aim: Aim, fitted: List<List<Fitting>> }

// The shoves of the try that's under way, less any that were undone. With chalk that was drawn
// since, the room may have been finished before the last of them, and then it would take no more.
pub fn shoves_in(tries: Tries) -> List<Shove> {
  steps = tries.steps.filter(step => step.try_number == tries.play.try_number)
  needed = steps.find_where(step => step.job.is_done()) else steps.size
  steps[..needed].map(step => Shove {
    piece: step.selected,
    aim: step.aims[step.selected],
    fitted: step.job.kit.fitted,
  })
}

pub data Refit { piece: Int, leg: Int, fitting: Fitting }

// One line of a hint: some refits, in an order that the box allows, and then a shove.
pub data Turn { refits: List<Refit>, move: Move }

// The shoves may come from a link. This only proposes the turns, and `follow` judges them.
pub fn turns_for(room: Room, shoves: [Shove]) -> List<Turn>? {
  claim if result is some(found) { found.size == shoves.size }

  if shoves.size > room.pieces.size { return none }
  var kit = Job(room).kit, turns = List<Turn>()
  for shove in shoves {
    if shove.fitted.map(legs => legs.size) != kit.fitted.map(legs => legs.size) { return none }
    move = Move { piece: shove.piece, fittings: try shove.fitted.get(shove.piece), aim: shove.aim }
    turns.push(Turn { refits: try change_over(edit kit, shove.fitted), move })
  }

  turns
}

fn change_over(edit kit: Kit, wanted: [List<Fitting>]) -> List<Refit>? {
  var done = List<Refit>()

  // If it can be done at all, then at least every other refit gives a leg what it wants.
  for _ in 0..=2 * wanted.sum(legs => legs.size) {
    to_do = differences(kit, wanted)
    first = to_do.first() else return done
    next = to_do.first_where(it => kit.can_fit(it.piece, it.leg, it.fitting.part()))
      else try stopgap(kit, first)
    kit.fit(next.piece, next.leg, next.fitting)
    done.push(next)
  }

  none
}

fn differences(kit: Kit, wanted: [List<Fitting>]) -> List<Refit> {
  var found = List<Refit>()
  for piece, legs in wanted {
    for leg, fitting in legs {
      if kit.fitted[piece][leg] != fitting { found.push(Refit { piece, leg, fitting }) }
    }
  }

  found
}

// When every leg is waiting for another's part, one of them has to wear a spare for a moment.
fn stopgap(kit: Kit, waiting: Refit) -> Refit? {
  spare = try Part.all.first_where(part => kit.spares.count(part) > 0)
  Refit { ..waiting, fitting: spare.fitting() }
}

// `starts` has where each turn's piece was as it was shoved, since a knock may have turned it.
pub data Outcome { job: Job, starts: List<Pose> }

// Makes the turns as a player would. It's none if the rules refuse a refit or a shove.
pub fn follow(room: Room, turns: [Turn]) -> Outcome? {
  // It ends in the same room, so the parts are those of its own box, as in any Job.
  claim if result is some(outcome) { identical(outcome.job.room, room) }

  claim if turns.is_empty() { identical(result?.job, some(Job(room))) }

  // No piece is shoved twice.
  claim if result is not none {
    every later, turn in turns {
      every earlier in 0..later { turns[earlier].move.piece != turn.move.piece }
    }
  }

  var job = Job(room), starts = List<Pose>()
  for at, turn in turns {
    invariant every done in 0..at { job.is_shoved.get(turns[done].move.piece) == true }

    for refit in turn.refits {
      if not job.fit(refit.piece, refit.leg, refit.fitting) { return none }
    }

    starts.push(job.bodies[turn.move.piece].pose)
    if not job.shove(turn.move.piece, turn.move.aim) { return none }
    job.settle()
  }

  Outcome { job, starts }
}
