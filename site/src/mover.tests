// Steps that the tests of the rules share, which play a room with no page.
import ./aim { Aim }
import ./body { Body }
import ./contact
import ./fittings { Fitting }
import ./floor { Floor }
import ./job { Job }
import ./room { Room }
import ./tries { Tries }

pub fn fit_all(edit tries: Tries, piece: Int, fitting: Fitting) {
  tries.select(piece)
  for leg in 0..tries.play.job.kit.fitted[piece].size { tries.fit(leg, fitting) }
}

pub fn shove(edit tries: Tries, piece: Int, heading: Int, strength: Int) {
  tries.select(piece)
  tries.set_aim(Aim { heading, strength })
  if not tries.shove() { panic("it can't be shoved") }
  while not tries.play.job.is_still() { tries.advance() }
}

// Finishes room 1 or a copy of it. The usual strength earns three stars, and 43 earns two.
pub fn usual_way(edit tries: Tries, strength: Int = 42) {
  shove(edit tries, 0, 165, strength)
  fit_all(edit tries, 1, :felt)
  shove(edit tries, 1, 0, 85)
}

// Follows a room's solution. One piece may need a part from another, so the fitting goes round
// twice.
pub fn solved(room: Room) -> Job {
  var job = Job(room)
  for _ in 0..2 {
    for move in room.solution {
      for leg, fitting in move.fittings { job.fit(move.piece, leg, fitting) }
    }
  }

  for move in room.solution {
    expect job.kit.fitted[move.piece] == move.fittings
    expect job.shove(move.piece, move.aim)
    job.settle()
  }

  job
}

// One generated go at a room: a piece, the fittings to try on it, and its shove.
pub data Try { piece: u8, fittings: [Fitting; 4], aim: Aim }

// Picks a piece, and refits it as far as the rules allow.
pub fn Try.refit(self, edit job: Job) -> Int {
  piece = Int(@piece) % job.bodies.size
  for leg in 0..job.kit.fitted[piece].size { job.fit(piece, leg, @fittings[leg]) }
  piece
}

pub fn Try.make(self, edit job: Job) -> ignorable Bool {
  piece = @refit(edit job)
  job.shove(piece, @aim)
}

// The furthest that any piece is into a wall, a fixture or another piece.
pub fn deepest_overlap(bodies: [Body], floor: Floor) -> F64 {
  var deepest = 0.0
  present = bodies.filter(body => not body.is_gone())
  for i, body in present {
    others = floor.obstacles.map(it => it.area.corners()) + present[..i].map(it => it.corners())
    for other in others {
      deepest = max(deepest, contact.between(body.corners(), other)?.depth else 0.0)
    }
  }

  deepest
}
