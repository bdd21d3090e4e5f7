import vectors { vec2 }
import ./geometry { pose, rect }

const post: List<Vector> = rect(100.0, 0.0, 120.0, 20.0).corners()

test "shapes that are apart, or only touch, have no contact" {
  expect between(rect(0.0, 0.0, 99.0, 20.0).corners(), post) is none
  expect between(rect(0.0, 0.0, 100.0, 20.0).corners(), post) is none

  // Their bounding boxes overlap, but this diamond passes the post's corner.
  diamond = pose(90.0, -10.0, degrees: 45.0).place(rect(-10.0, -10.0, 10.0, 10.0).corners())
  expect between(diamond, post) is none
}

test "a long side meets a post at the post, and is pushed straight back" {
  side = rect(0.0, -200.0, 103.0, 50.0).corners()
  expected = Contact { point: vec2(100.0, 10.0), normal: vec2(-1.0, 0.0), depth: 3.0 }
  expect between(side, post) == expected
  expect between(post, side) == Contact { ..expected, normal: vec2(1.0, 0.0) }
}
