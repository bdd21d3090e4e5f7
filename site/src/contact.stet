// Finds where two convex polygons overlap.
import ./geometry { Vector, beyond_edge, encloses, outward }

// Moving the first polygon `depth` along `normal` would just part it from the second.
pub data Contact { point: Vector, normal: Vector, depth: F64 }

pub fn between(first: [Vector], second: [Vector]) -> Contact? {
  first_way = try shallowest_edge(first, second)
  second_way = try shallowest_edge(second, first)
  way = if second_way.depth <= first_way.depth {
    second_way
  } else {
    Contact { ..first_way, normal: -first_way.normal }
  }

  // The middle of the buried corners makes two flat sides meet squarely, without a false spin.
  buried = first.filter(it => encloses(second, it)) + second.filter(it => encloses(first, it))
  if buried.is_empty() { return way }
  middle = Vector { x: buried.sum(it => it.x), y: buried.sum(it => it.y) } / F64(buried.size)
  Contact { ..way, point: middle }
}

// The edge of `polygon` that `other` has crossed the least, or none if an edge separates them.
fn shallowest_edge(polygon: [Vector], other: [Vector]) -> Contact? {
  var best: Contact? = none
  for edge in 0..polygon.size {
    normal = outward(polygon, edge)
    point = try other.min_by(corner => corner.dot(normal))
    depth = -beyond_edge(polygon, edge, point)
    if depth <= 0.0 { return none }
    if depth < (best?.depth else F64.infinity()) { best = Contact { point, normal, depth } }
  }

  best
}
