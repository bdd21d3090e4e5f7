// The way that a piece has come, as poses a short distance apart.
import ./furniture { Kind }
import ./geometry { Pose, Vector }

const centimetres_apart = 8.0
const radians_apart = 0.08

pub type Trail { pub readonly poses: List<Pose> } where poses.size > 0

pub fn Trail.new(start: Pose) -> Trail { Trail { poses: [start] } }

pub fn Trail.follow(edit self, pose: Pose) {
  last = @poses[@poses.size - 1]
  has_moved = (pose.position - last.position).length() > centimetres_apart
  if has_moved or (pose.angle - last.angle).abs() > radians_apart { @poses.push(pose) }
}

// The line that one leg has drawn on the floor.
pub fn Trail.of_leg(self, kind: Kind, leg: Int) -> List<Vector> {
  foot = kind.legs()[leg]
  @poses.flat_map(pose => pose.place([foot]))
}
