// The kinds of furniture. Two pieces of one kind are identical in shape, legs and weight.
import vectors { vec2 }
import ./geometry { Vector, rect }

// `reach` is the radius of a circle round the whole piece. `gyration` is how far from the centre
// its weight lies on average, which decides how hard it is to spin.
pub table Kind | kilograms: F64 | reach: F64 | gyration: F64 {
  sofa         | 60.0           | 100.0      | 58.0
  armchair     | 45.0           | 64.0       | 40.0
  desk         | 50.0           | 79.0       | 48.0
  piano        | 100.0          | 118.0      | 62.0
}

// These are measured from the centre of the piece's weight.
pub table Kind.corners(self) -> List<Vector> {
  :sofa     => rect(-90.0, -42.0, 90.0, 42.0).corners()
  :armchair => rect(-45.0, -45.0, 45.0, 45.0).corners()
  :desk     => rect(-70.0, -36.0, 70.0, 36.0).corners()
  :piano    => grand_piano()
}

// The legs are spread evenly round the centre, so they all carry the same weight.
pub table Kind.legs(self) -> List<Vector> {
  :sofa     => rect(-72.0, -26.0, 72.0, 26.0).corners()
  :armchair => rect(-29.0, -29.0, 29.0, 29.0).corners()
  :desk     => rect(-54.0, -21.0, 54.0, 21.0).corners()
  :piano    => [vec2(-44.0, -36.0), vec2(88.0, -26.0), vec2(-44.0, 62.0)]
}

fn grand_piano() -> List<Vector> {
  [
    vec2(-66.0, -58.0),
    vec2(84.0, -58.0),
    vec2(112.0, -34.0),
    vec2(104.0, 0.0),
    vec2(-8.0, 84.0),
    vec2(-66.0, 84.0),
  ]
}
