import ./fittings { Spares }
import ./layout { Layout }
import ./mover { Try, fit_all, shove, usual_way }
import ./rooms
import ./samples { chalked, first_layout, placed }

fn hint_for(tries: Tries) -> List<Turn> {
  turns_for(tries.play.job.room, shoves_in(tries)) else panic("it has no hint")
}

test "a finish leaves out earlier tries, undone shoves and refits that were changed back" {
  var tries = Tries(first_layout.room())
  usual_way(edit tries, strength: 43)
  tries.start_over()
  shove(edit tries, 0, 270, 60)
  tries.undo()
  for fitting in [Fitting.felt, :rubber] { fit_all(edit tries, 1, fitting) }
  usual_way(edit tries)
  expect hint_for(tries).map(turn => (turn.refits.size, turn.move.piece, turn.move.aim))
    == [(0, 0, Aim { heading: 165, strength: 42 }), (4, 1, Aim { heading: 0, strength: 85 })]
}

test "two legs trade parts by way of a spare, which ends up back in the box" {
  room = Layout {
    pieces: [placed(:mina, :sofa, 200, 300), placed(:theo, :desk, 600, 300, on: :rubber)],
    box: Spares { wheels: 1 },
  }.room()

  traded: List<List<Fitting>> = [[:rubber, :felt, :felt, :felt], [:rubber, :felt, :rubber, :rubber]]
  shoves = [Shove { piece: 0, aim: Aim {}, fitted: traded }]
  expect turns_for(room, shoves) is some([turn])
    and turn.refits == [
      Refit { piece: 0, leg: 0, fitting: :wheel(:straight) },
      Refit { piece: 1, leg: 1, fitting: :felt },
      Refit { piece: 0, leg: 0, fitting: :rubber },
    ]

  expect turns_for(Room { ..room, spares: Spares {} }, shoves) is none
}

test "a turn starts from where a knock left its piece" {
  room = Layout {
    pieces: [placed(:mina, :sofa, 200, 300), placed(:theo, :sofa, 500, 360)],
    chalk: [chalked(:sofa, 370, 300)],
  }.room()

  var tries = Tries(room)
  shove(edit tries, 0, 0, 100)
  knocked = tries.play.job.bodies[1].pose
  shove(edit tries, 1, 0, 10)
  expect knocked.angle != 0.0
    and follow(room, hint_for(tries))?.starts == [room.pieces[0].start, knocked]
}

test "a finish ends with the first shove that finishes the room as it's now chalked" {
  var tries = Tries(first_layout.room())
  fit_all(edit tries, 1, :felt)
  shove(edit tries, 1, 0, 85)
  shove(edit tries, 0, 180, 1)
  tries.rechalk([chalked(:sofa, 493, 250).outline()])
  expect tries.play.job.is_done() and hint_for(tries).map(turn => turn.move.piece) == [1]
  expect follow(tries.play.job.room, hint_for(tries)) is some(end) and end.job.is_done()
}

type Few = Int where 0 <= it <= 1
data Fiddle { piece: u8, leg: u8, fitting: Fitting }
data Go { fiddles: [Fiddle; 25], attempt: Try, is_undone: Bool }

// A box that's nearly empty is the hardest to refit from.
test "whatever is refitted, shoved and undone, following the hint leads to the very same room" (
  number: u8,
  box: [Few; 3],
  goes: [Go; 4],
) {
  set_time_limit(120s)
  spares = Spares { wheels: box[0], felts: box[1], rubbers: box[2] }
  room = Room { ..rooms.all[Int(number) % rooms.all.size], spares }
  var tries = Tries(room), expected = Job(room)
  for go in goes {
    for fiddle in go.fiddles {
      tries.select(Int(fiddle.piece) % room.pieces.size)
      legs = room.pieces[tries.play.selected].fittings.size
      tries.fit(Int(fiddle.leg) % legs, fiddle.fitting)
    }

    tries.select(Int(go.attempt.piece) % room.pieces.size)
    tries.set_aim(go.attempt.aim)
    if not tries.shove() { continue }
    while not tries.play.job.is_still() { tries.advance() }
    if go.is_undone { tries.undo() } else { expected = tries.play.job }
  }

  expect follow(room, hint_for(tries))?.job == expected
}

type Nudge = Int where 1 <= it <= 8
type Third = Int where 0 <= it < 3
type Doing = nudge(Third, aim.Heading, Nudge) | chalk(Third) | undo | start_over

// Gentle shoves keep the pieces near chalk that was drawn at other moments, and they often collide.
test "however shoves, chalk, Undo and Start over are mixed, a finished try has a hint that works" (
  doings: [Doing; 30],
) {
  set_time_limit(120s)
  var drawn = Layout {
    pieces: [
      placed(:mina, :sofa, 300, 300),
      placed(:mina, :desk, 300, 390),
      placed(:theo, :armchair, 450, 300),
    ],
    chalk: [chalked(:sofa, 300, 300), chalked(:desk, 300, 390)],
  }

  var tries = Tries(drawn.room())
  for doing in doings {
    match doing {
      :nudge(piece, heading, strength) => if tries.play.job.is_ready(piece) {
        shove(edit tries, piece, heading, strength)
      }
      :chalk(piece) => {
        body = copy tries.play.job.bodies[piece]
        drawn.put_chalk(layout.Chalked { kind: body.kind, spot: layout.Spot.of(body.pose) })
        tries.rechalk(drawn.room().outlines)
        expect tries.play.job.status(piece) == :kept
      }
      :undo => tries.undo()
      :start_over => tries.start_over()
    }

    expect tries.play.job.room == drawn.room()
    if tries.play.job.is_done() {
      expect follow(drawn.room(), hint_for(tries)) is some(end) and end.job.is_done()
    }
  }
}
