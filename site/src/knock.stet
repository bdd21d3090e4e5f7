// Two pieces of furniture that run into each other.
import ./body { Body }
import ./bump { Bump, bounce, overlap }
import ./contact { Contact }

pub fn collide(edit first: Body, edit second: Body) -> Bump? {
  claim if result is some(bump) {
    bump.against == :furniture
  } else {
    identical(first, old first) and identical(second, old second)
  }

  // Nothing hits a piece that has been carted off.
  claim if old first.is_gone() or old second.is_gone() { result is none }

  distance = (first.pose.position - second.pose.position).length()
  if distance > first.kind.reach + second.kind.reach { return none }
  if first.is_gone() or second.is_gone() { return none }

  Contact { point, normal, depth } = try overlap(first.corners(), second.corners())
  speed = max(0.0, (second.velocity_at(point) - first.velocity_at(point)).dot(normal))

  // This much parts the two by 1 cm/s as a push, and by 1 cm as a shift.
  unit = normal / (first.give(point, normal) + second.give(point, normal))
  first.push(point, unit * (speed * (1.0 + bounce)))
  second.push(point, unit * (-speed * (1.0 + bounce)))
  first.shift(point, unit * depth)
  second.shift(point, unit * -depth)
  Bump { against: :furniture, point, speed }
}
