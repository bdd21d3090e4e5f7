import ./aim { Aim }
import ./finish { fit_all, shove, shoves_in, usual_way }
import ./fittings { Fitting, Spares }
import ./furniture { Kind }
import ./job { Job }
import ./layout { Doorway, Spot, block, chalked, first_layout, placed }
import ./tries { Tries }
import ./rooms
import ./room

pub fn usual_finish(strength: Int = 42) -> List<Shove> {
  var tries = Tries(first_layout.room())
  usual_way(edit tries, strength: strength)
  shoves_in(tries)
}

// Mina's sofa stops on the chalk only because it knocks Theo's while that's still on rubber.
pub fn knock_on() -> Draft {
  layout = Layout {
    pieces: [placed(:mina, :sofa, 200, 300), placed(:theo, :sofa, 500, 300, on: :rubber)],
    chalk: [chalked(:sofa, 370, 300)],
    box: Spares { felts: 4 },
  }

  var tries = Tries(layout.room())
  shove(edit tries, 0, 0, 100)
  fit_all(edit tries, 1, :felt)
  shove(edit tries, 1, 0, 80)
  Draft { title: "Knock on", layout, finish: shoves_in(tries) }
}

// The desk is never shoved, but the armchair needs its felt.
pub fn borrowed_felt() -> Draft {
  layout = Layout {
    pieces: [placed(:theo, :desk, 200, 300), placed(:mina, :armchair, 700, 300, on: :rubber)],
    chalk: [chalked(:desk, 200, 300)],
    box: Spares { wheels: 1 },
  }

  fitted: List<List<Fitting>> = [
    [:wheel(:straight), :rubber, :rubber, :rubber],
    [:felt, :felt, :felt, :felt],
  ]
  finish: List<Shove> = [Shove { piece: 1, aim: Aim { strength: 50 }, fitted }]
  Draft { title: "Borrowed felt", layout, finish }
}

// Mina's four pieces only need a nudge, and Theo's four are lined up for the door.
pub fn fullest_layout() -> Layout {
  rows = [(Kind.sofa, 70), (Kind.desk, 195), (Kind.armchair, 325), (Kind.piano, 480)]
  Layout {
    door: Doorway { top: 0, bottom: 600 },
    blocks: List.filled_by(12, i => block(:cartons, 400, 50 * i, 30, 30)),
    pieces: rows.map(((kind, y)) => placed(:mina, kind, 250, y, on: :rubber))
      + rows.map(((kind, y)) => placed(:theo, kind, 780, y, on: :wheel(:straight))),
    chalk: rows.map(((kind, y)) => chalked(kind, 250, y)),
    box: Spares { wheels: 9, felts: 9, rubbers: 9 },
  }
}

// Each is `knock_on` with one thing wrong.
pub fn spoiled() -> List<Draft> {
  good = knock_on()
  var all = List.filled(14, good)
  all[0].layout.chalk[0].spot.x = 450
  all[1].layout.box.felts = 0
  all[2].layout.box.wheels = 10
  all[3].finish.insert(1, good.finish[0])
  all[4].finish[1].piece = 0
  all[5].finish.truncate(1)
  all[6].title = ""
  all[7].layout.pieces[1].owner = :mina
  all[8].finish[1].piece = 2
  all[9].finish[1].piece = -1
  all[10].finish[1].fitted[1].truncate(3)

  // The felt is fitted too soon, or taken from a sofa that has had its shove.
  all[11].finish[0].fitted = good.finish[1].fitted
  all[12].finish[1].fitted[0][0] = :rubber

  // The moves still work, but a sofa on the chalk's cross would be 6 cm into a wall.
  all[13].layout.chalk[0].spot.y = 315
  all[13].layout.blocks.push(block(:wall, 350, 351, 20, 20))
  all
}

test "a finish is played again to find its stars" {
  for (strength, earned) in [(42, 3), (43, 2)] {
    draft = Draft { title: "Mine", layout: first_layout, finish: usual_finish(strength: strength) }
    expect Puzzle.of(draft)?.stars == earned
  }

  expect Puzzle.of(knock_on())?.stars == 3 and Puzzle.of(borrowed_felt())?.stars == 3
}

test "a draft isn't a puzzle if it breaks a limit, has a problem or isn't finished by its moves" {
  for draft in spoiled() { expect Puzzle.of(draft) is none }
  expect Puzzle.of(Draft { title: "Unplayed", layout: first_layout }) is none
  expect Puzzle.of(Draft { title: "Empty", layout: Layout {} }) is none
}

test "a draft whose chalk is only 5 cm into a wall is a puzzle" {
  var draft = copy spoiled()[13]
  draft.layout.blocks[0].top += 1
  expect Puzzle.of(draft)?.stars == 2
}

type Gap = Int where 0 <= it <= 30

// Opening a link waits for each slide, so no room may keep one going, however tightly it's packed.
test "a slide is soon over, even for pieces that are wedged between walls and each other" (
  kinds: [Kind; 2],
  degrees: [aim.Heading; 2],
  gap: Gap,
  attempts: [rooms.Try; 2],
) {
  set_time_limit(120s)
  var wedged = Layout { box: Spares { wheels: 9, rubbers: 9 } }
  var (left, top, bottom) = (100, 300, 300)
  for i, owner in room.Owner.all {
    corners = Spot { x: 0, y: 0, degrees: degrees[i] }.pose().place(kinds[i].corners())
    x = left + reach(corners.map(it => -it.x))
    wedged.pieces.push(placed(owner, kinds[i], x, 300))
    wedged.pieces[i].spot.degrees = degrees[i]
    left = x + reach(corners.map(it => it.x))
    top = min(top, 300 - reach(corners.map(it => -it.y)))
    bottom = max(bottom, 300 + reach(corners.map(it => it.y)) + gap)
  }

  wedged.blocks = [
    block(:wall, 80, 0, 20, 600), block(:wall, left + gap, 0, 20, 600),
    block(:wall, 0, top - 20, 900, 20), block(:wall, 0, bottom, 900, 20),
  ]

  expect problems.found_in(wedged).is_empty()
  var job = Job(wedged.room())
  for attempt in attempts {
    job.shove(attempt.refit(edit job), attempt.aim)

    // This is ten seconds.
    for _ in 0..1200 {
      if not job.is_still() { job.advance() }
    }

    pen = geometry.rect(100.0, F64(top), F64(left + gap), F64(bottom))
    expect job.is_still() and job.bodies.all(body => pen.has(body.pose.position))
  }
}

fn reach(distances: [F64]) -> Int { ((distances.max() else 0.0) - 1e-9).ceil().to_int_clamped() }
