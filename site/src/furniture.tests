import ./geometry { encloses, outward, widened }

test "each piece is convex and clockwise, with no corner sharper than a right angle" (kind: Kind) {
  corners = kind.corners()
  for edge, corner in corners {
    expect encloses(widened(corners, 0.001), corner)
    expect outward(corners, edge).dot(outward(corners, (edge + 1) % corners.size)) >= 0.0
  }
}

test "a piece's reach covers its corners" (kind: Kind) {
  expect kind.corners().all(corner => corner.length() <= kind.reach)
}

test "the legs are under the piece, and balance at its centre" (kind: Kind) {
  expect kind.legs().all(leg => encloses(kind.corners(), leg))
  expect kind.legs().sum(leg => leg.x) == 0.0 and kind.legs().sum(leg => leg.y) == 0.0
}
