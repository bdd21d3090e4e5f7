// The parts of a floor plan that never move.
import ./geometry { Rect, Vector, largest_within, rect }

// The inside of the house runs from (0, 0) to (width, depth), and the front is on the right.
pub const width = 900.0
pub const depth = 600.0
pub const wall_thickness = 20.0

// Everything to the right of the front wall is outdoors.
pub const outdoors_x: F64 = width + wall_thickness

// The front wall runs on this far past each side of the house, so nothing can slide round behind
// it.
const terrace = 1000.0

pub type Ground = boards | rug | gravel
pub type Fixture = wall | counter | stairs | cartons
pub data Obstacle { fixture: Fixture, area: Rect }

// The front door is the gap in the front wall from `top` to `bottom`.
pub data Door { top: F64, bottom: F64 }

// The obstacles are what's drawn, and the solids are what furniture hits. They fill the same space,
// but each flat face is all on one solid, so there are no joins to catch on.
pub type Floor {
  pub readonly door: Door,
  pub readonly obstacles: List<Obstacle>,
  pub readonly solids: List<Rect>,
  pub readonly rugs: List<Rect>,
}

pub fn wall(left: F64, top: F64, right: F64, bottom: F64) -> Obstacle {
  Obstacle { fixture: :wall, area: rect(left, top, right, bottom) }
}

pub fn counter(left: F64, top: F64, right: F64, bottom: F64) -> Obstacle {
  Obstacle { fixture: :counter, area: rect(left, top, right, bottom) }
}

pub fn stairs(left: F64, top: F64, right: F64, bottom: F64) -> Obstacle {
  Obstacle { fixture: :stairs, area: rect(left, top, right, bottom) }
}

pub fn cartons(left: F64, top: F64, right: F64, bottom: F64) -> Obstacle {
  Obstacle { fixture: :cartons, area: rect(left, top, right, bottom) }
}

// Adds the outer walls, so the front door is the only way out of any floor plan.
pub fn Floor.new(door: Door, inside: List<Obstacle> = [], take rugs: List<Rect> = []) -> Floor {
  (near, far) = (-wall_thickness, depth + wall_thickness)
  outer_walls: List<Obstacle> = [
    wall(near, near, outdoors_x, 0.0),
    wall(near, depth, outdoors_x, far),
    wall(near, near, 0.0, far),
    wall(width, -terrace, outdoors_x, door.top),
    wall(width, door.bottom, outdoors_x, depth + terrace),
  ]

  obstacles = inside + outer_walls
  Floor { door, obstacles, solids: largest_within(obstacles.map(it => it.area)), rugs }
}

// The obstacles that aren't the house's own outer walls.
pub fn Floor.inside(self) -> List<Obstacle> {
  outer_walls = Floor(@door).obstacles
  @obstacles.filter(obstacle => not outer_walls.has(obstacle))
}

pub fn Floor.ground_at(self, point: Vector) -> Ground {
  claim (result == :gravel) == (point.x > outdoors_x)

  spec is_on_rug = any rug in @rugs {
    rug.left <= point.x <= rug.right and rug.top <= point.y <= rug.bottom
  }

  claim if result != :gravel { (result == :rug) == is_on_rug }

  if point.x > outdoors_x { return :gravel }
  if @rugs.any(rug => rug.has(point)) { :rug } else { :boards }
}
