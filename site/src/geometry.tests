const table_top: List<Vector> = rect(-50.0, -20.0, 50.0, 20.0).corners()

fn is_near(a: Vector, b: Vector) -> Bool { (a - b).length() < 1e-9 }

test "a quarter turn is clockwise on the page" {
  placed = pose(100.0, 200.0, degrees: 90.0).place([vec2(10.0, 0.0), vec2(0.0, 5.0)])
  expect is_near(placed[0], vec2(100.0, 210.0)) and is_near(placed[1], vec2(95.0, 200.0))
}

test "a polygon encloses its edges, and nothing beyond them" {
  expect encloses(table_top, vec2(50.0, 20.0)) and encloses(table_top, vec2(0.0, 0.0))
  for point in [vec2(50.01, 0.0), vec2(-50.01, 0.0), vec2(0.0, 20.01), vec2(0.0, -20.01)] {
    expect not encloses(table_top, point)
  }

  expect not encloses(table_top, vec2(F64.nan(), 0.0))
}

test "turning a polygon and a point together changes nothing" (x: i8, y: i8, degrees: u16) {
  point = vec2(F64(x) + 0.5, F64(y) + 0.5)
  turned = pose(300.0, 70.0, degrees: F64(degrees))
  is_inside = point.x.abs() < 50.0 and point.y.abs() < 20.0
  expect encloses(turned.place(table_top), turned.place([point])[0]) == is_inside
}

test "widening moves each edge out by the margin, even at a sharp corner" {
  expect widened(table_top, 10.0) == rect(-60.0, -30.0, 60.0, 30.0).corners()

  // This triangle's inscribed circle is centred at (10, 10) with a radius of 10, so it doubles.
  doubled = widened([vec2(0.0, 0.0), vec2(40.0, 0.0), vec2(0.0, 30.0)], 10.0)
  expect is_near(doubled[0], vec2(-10.0, -10.0))
  expect is_near(doubled[1], vec2(70.0, -10.0))
  expect is_near(doubled[2], vec2(-10.0, 50.0))
}

test "a rectangle's distance is measured to its nearest point" {
  box = rect(0.0, 0.0, 10.0, 20.0)
  expect box.distance_to(vec2(5.0, 5.0)) == 0.0
  expect box.distance_to(vec2(13.0, 24.0)) == 5.0
}

type Cell = Int where 0 <= it < 6

test "the largest rectangles within a shape fill just that shape, and none lies inside another" (
  drawn: [[Cell; 4]; 5],
) {
  areas = drawn.map(([x, y, w, h]) => rect(F64(x), F64(y), F64(x + w + 1), F64(y + h + 1)))
  largest = largest_within(areas)
  var cells = List<Rect>()
  for x in 0..11 {
    for y in 0..11 {
      cell = rect(F64(x), F64(y), F64(x + 1), F64(y + 1))
      if areas.any(it => it.covers(cell)) { cells.push(cell) }
      expect largest.any(it => it.covers(cell)) == cells.has(cell)
    }
  }

  expect largest.all(one => largest.count(it => it.covers(one)) == 1)
  expect largest_within(cells) == largest
}
