import ./aim
import ./fittings { Spares }
import ./furniture { Kind }
import ./job { Job }
import ./layout { Spot }
import ./mover { Try }
import ./room
import ./samples { block, borrowed_felt, first_layout, knock_on, placed, spoiled, usual_finish }

test "a finish is played again to find its stars" {
  for (strength, earned) in [(42, 3), (43, 2)] {
    draft = Draft { title: "Mine", layout: first_layout, finish: usual_finish(strength: strength) }
    expect Puzzle.of(draft)?.stars == earned
  }

  expect Puzzle.of(knock_on())?.stars == 3 and Puzzle.of(borrowed_felt())?.stars == 3
}

test "a draft isn't a puzzle if it breaks a limit, has a problem or isn't finished by its moves" {
  for draft in spoiled() { expect Puzzle.of(draft) is none }
  expect Puzzle.of(Draft { title: "Unplayed", layout: first_layout }) is none
  expect Puzzle.of(Draft { title: "Empty", layout: Layout {} }) is none
}

test "a draft whose chalk is only 5 cm into a wall is a puzzle" {
  var draft = copy spoiled()[13]
  draft.layout.blocks[0].top += 1
  expect Puzzle.of(draft)?.stars == 2
}

type Gap = Int where 0 <= it <= 30

// Opening a link waits for each slide, so no room may keep one going, however tightly it's packed.
test "a slide is soon over, even for pieces that are wedged between walls and each other" (
  kinds: [Kind; 2],
  degrees: [aim.Heading; 2],
  gap: Gap,
  attempts: [Try; 2],
) {
  set_time_limit(120s)
  var wedged = Layout { box: Spares { wheels: 9, rubbers: 9 } }
  var (left, top, bottom) = (100, 300, 300)
  for i, owner in room.Owner.all {
    corners = Spot { x: 0, y: 0, degrees: degrees[i] }.pose().place(kinds[i].corners())
    x = left + reach(corners.map(it => -it.x))
    wedged.pieces.push(placed(owner, kinds[i], x, 300))
    wedged.pieces[i].spot.degrees = degrees[i]
    left = x + reach(corners.map(it => it.x))
    top = min(top, 300 - reach(corners.map(it => -it.y)))
    bottom = max(bottom, 300 + reach(corners.map(it => it.y)) + gap)
  }

  wedged.blocks = [
    block(:wall, 80, 0, 20, 600), block(:wall, left + gap, 0, 20, 600),
    block(:wall, 0, top - 20, 900, 20), block(:wall, 0, bottom, 900, 20),
  ]

  expect problems.found_in(wedged).is_empty()
  var job = Job(wedged.room())
  for attempt in attempts {
    job.shove(attempt.refit(edit job), attempt.aim)

    // This is ten seconds.
    for _ in 0..1200 {
      if not job.is_still() { job.advance() }
    }

    pen = geometry.rect(100.0, F64(top), F64(left + gap), F64(bottom))
    expect job.is_still() and job.bodies.all(body => pen.has(body.pose.position))
  }
}

fn reach(distances: [F64]) -> Int { ((distances.max() else 0.0) - 1e-9).ceil().to_int_clamped() }
