import vectors { vec2 }

// The same floor, with nothing to bump into.
pub fn cleared(floor: Floor) -> Floor { Floor { ..floor, obstacles: [], solids: [] } }

test "the gravel begins beyond the sill, and each rug covers just its own patch" {
  rugs: List<Rect> = [rect(100.0, 200.0, 300.0, 250.0), rect(500.0, 0.0, 600.0, 50.0)]
  floor = Floor(Door { top: 200.0, bottom: 400.0 }, rugs: rugs)
  expect floor.ground_at(vec2(919.9, 300.0)) == :boards
  expect floor.ground_at(vec2(920.1, 300.0)) == :gravel
  expect floor.ground_at(vec2(1500.0, -300.0)) == :gravel
  for point in [vec2(100.1, 200.1), vec2(299.9, 249.9), vec2(550.0, 25.0)] {
    expect floor.ground_at(point) == :rug
  }

  for point in [vec2(99.9, 225.0), vec2(300.1, 225.0), vec2(200.0, 199.9), vec2(200.0, 250.1)] {
    expect floor.ground_at(point) == :boards
  }
}
