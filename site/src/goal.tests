import vectors { vec2 }
import ./geometry { pose }

const outline = Outline { kind: :sofa, pose: pose(400.0, 300.0) }

fn sofa(x: F64, y: F64, degrees: F64 = 0.0) -> Body {
  Body { kind: :sofa, pose: pose(x, y, degrees: degrees) }
}

test "a sofa has 22 cm to spare on each side" {
  expect outline.accepts(sofa(421.9, 321.9)) and outline.accepts(sofa(378.1, 278.1))
  for outside in [sofa(422.1, 300.0), sofa(377.9, 300.0), sofa(400.0, 322.1), sofa(400.0, 277.9)] {
    expect not outline.accepts(outside)
  }
}

// Each side is measured here from its two corners, without the geometry that the game uses.
test "every kind has 22 cm to spare beyond each side, however its outline is turned" (
  kind: Kind,
  degrees: u16,
) {
  chalked = Outline { kind, pose: pose(400.0, 300.0, degrees: F64(degrees)) }
  centred = Body { kind, pose: chalked.pose }
  (corners, chalk) = (centred.corners(), chalked.chalk())
  expect corners.size == kind.corners().size and chalk.size == corners.size
  for i, corner in corners {
    next = (i + 1) % corners.size
    side = corners[next] - corner
    out = vec2(side.y, -side.x) / side.length()
    expect [chalk[i], chalk[next]].all(mark => (mark - corner).dot(out).is_near(22.0, 1e-6))
    for (distance, is_accepted) in [(21.9, true), (22.1, false)] {
      var body = copy centred
      body.pose.position += out * distance
      expect chalked.accepts(body) == is_accepted
    }
  }
}

test "a piano doesn't fit its outline the other way round" {
  chalked = Outline { kind: :piano, pose: pose(400.0, 300.0) }
  expect not chalked.accepts(Body { kind: :piano, pose: pose(400.0, 300.0, degrees: 180.0) })
}

test "a single corner over the line is enough to refuse it" {
  askew = sofa(400.0, 310.0, degrees: 10.0)
  expect outline.corners_outside(askew).size == 1 and not outline.accepts(askew)
  expect outline.accepts(sofa(400.0, 300.0, degrees: 10.0))
  expect outline.accepts(sofa(400.0, 300.0, degrees: 180.0))
}

test "a sofa that's still sliding or spinning isn't accepted" {
  expect not outline.accepts(Body { ..sofa(400.0, 300.0), velocity: vec2(0.0, 0.1) })
  expect not outline.accepts(Body { ..sofa(400.0, 300.0), spin: -0.01 })
}

test "a desk fits in a sofa's outline, but isn't accepted there" {
  desk = Body { ..sofa(400.0, 300.0), kind: :desk }
  expect outline.corners_outside(desk).is_empty() and not outline.accepts(desk)
}

// The front wall's outer face is at x = 920, and a sofa reaches 90 cm from its centre.
test "a spare has gone when its last corner is within a millimetre of outdoors" {
  expect sofa(1009.91, 300.0).is_gone() and not sofa(1009.89, 300.0).is_gone()
}

test "one of a pair stays and the other goes all the way out, whichever is which" {
  (kept, gone, in_doorway) = (sofa(400.0, 300.0), sofa(1011.0, 300.0), sofa(1009.0, 300.0))
  expect is_arranged([kept, gone], [outline]) and is_arranged([gone, kept], [outline])
  expect not is_arranged([kept, in_doorway], [outline])
  expect not is_arranged([gone, gone], [outline])
  expect not is_arranged([kept, kept], [outline])
}
