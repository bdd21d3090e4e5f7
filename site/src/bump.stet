// What counts as a bump, and how lively it is, whether it's on a wall or on other furniture.
import ./contact { Contact }
import ./geometry { Vector }

// The share of its speed that a piece keeps when it rebounds.
pub const bounce = 0.25

// An overlap this shallow, in centimetres, is left alone, so that resting pieces don't jitter.
pub const slack = 0.05

pub type Against = fixture | furniture

// `speed` is how fast the two things met.
pub data Bump { against: Against, point: Vector, speed: F64 }

pub fn overlap(first: [Vector], second: [Vector]) -> Contact? {
  met = try contact.between(first, second)
  if met.depth > slack { met } else { none }
}
