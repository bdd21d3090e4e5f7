// A piece of furniture as a rigid body. Speeds are in centimetres or radians a second.
import ./floor { outdoors_x }
import ./furniture { Kind }
import ./geometry { Pose, Vector }

// Everything moves in ticks of this many seconds, whatever the screen's rate, so the same shove
// always ends in the same place.
pub const tick: F64 = 1.0 / 120.0

// The physics lets a piece rest a hair's breadth into a wall. So that one which leans on the front
// of the house is outdoors, a corner may be this many centimetres short of the wall's outer face.
const leeway = 0.1

pub data Body { kind: Kind, pose: Pose, velocity: Vector = Vector.zero(), spin: F64 = 0.0 }

pub fn Body.corners(self) -> List<Vector> { @pose.place(@kind.corners()) }
pub fn Body.legs(self) -> List<Vector> { @pose.place(@kind.legs()) }

pub fn Body.is_still(self) -> Bool {
  claim result == (@velocity == Vector.zero() and @spin == 0.0)

  @velocity.x == 0.0 and @velocity.y == 0.0 and @spin == 0.0
}

// A piece that has stopped with all its corners outdoors is carted off, so nothing can hit it.
pub fn Body.is_gone(self) -> Bool {
  claim result == (@is_still() and every corner in @corners() { corner.x > outdoors_x - 0.1 })

  @is_still() and @corners().all(corner => corner.x > outdoors_x - leeway)
}

pub fn Body.inertia(self) -> F64 { @kind.kilograms * @kind.gyration * @kind.gyration }

pub fn Body.energy(self) -> F64 {
  (@kind.kilograms * @velocity.length_squared() + @inertia() * @spin * @spin) / 2.0
}

pub fn Body.velocity_at(self, point: Vector) -> Vector {
  @velocity + (point - @pose.position).perpendicular() * @spin
}

// How much a point's speed along a unit vector changes for each unit of impulse along it.
pub fn Body.give(self, point: Vector, along: Vector) -> F64 {
  lever = (point - @pose.position).cross(along)
  1.0 / @kind.kilograms + lever * lever / @inertia()
}

pub fn Body.push(edit self, point: Vector, impulse: Vector) {
  @velocity += impulse / @kind.kilograms
  @spin += (point - @pose.position).cross(impulse) / @inertia()
}

// Like `push`, but changes where the body is and not how it's moving.
pub fn Body.shift(edit self, point: Vector, amount: Vector) {
  @pose.angle += (point - @pose.position).cross(amount) / @inertia()
  @pose.position += amount / @kind.kilograms
}

pub fn Body.coast(edit self) {
  @pose.position += @velocity * tick
  @pose.angle += @spin * tick
}

pub fn Body.halt(edit self) {
  @velocity = Vector.zero()
  @spin = 0.0
}
