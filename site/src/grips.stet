// What a press on the editor's plan takes hold of, and the layout that dragging it gives.
import vectors { vec2 }
import ./aim { heading_of }
import ./contact
import ./geometry { Vector, beyond_edge }
import ./layout {
  Block, Doorway, Layout, Spot, floor_depth, floor_width, narrowest_door, nearest_centimetre,
  thinnest_block,
}
import ./press { rim_of }
import ./scenery { frame }
import ./things { Thing }

// These are in centimetres.
pub const handle_radius = 17.0
const handle_rim = rim_of(handle_radius)
const thin_wall = 40

// An end is the left or the top of something, or else its right or its bottom.
pub type End = near | far

pub type Grip = whole | turn | corner(across: End, down: End) | jamb(End)

pub data Handle { grip: Grip, at: Vector }

// These stand just outside the thing, so that a small one can still be taken by its middle.
pub fn handles(thing: Thing, layout: Layout) -> List<Handle> {
  corners = thing.corners(layout)
  match thing {
    :door => [
      Handle { grip: :jamb(:near), at: corners[0] + vec2(10.0, -10.0) },
      Handle { grip: :jamb(:far), at: corners[3] + vec2(10.0, 10.0) },
    ]
    :block(_) => [
      Handle { grip: :corner(:near, :near), at: corners[0] + vec2(-10.0, -10.0) },
      Handle { grip: :corner(:far, :near), at: corners[1] + vec2(10.0, -10.0) },
      Handle { grip: :corner(:far, :far), at: corners[2] + vec2(10.0, 10.0) },
      Handle { grip: :corner(:near, :far), at: corners[3] + vec2(-10.0, 10.0) },
    ]
    :piece(_) | :chalk(_) => [turning_handle(corners)]
  }
}

// It's behind the middle of the first edge, unless that would take it off the plan.
fn turning_handle(corners: [Vector]) -> Handle {
  behind = corners[0].mix(corners[1], 0.5) + geometry.outward(corners, 0) * 36.0
  seen = frame.inset(handle_radius)
  at = vec2(behind.x.clamp(seen.left, seen.right), behind.y.clamp(seen.top, seen.bottom))
  Handle { grip: :turn, at }
}

pub data Hold { thing: Thing, grip: Grip }

// A press takes whatever is drawn on top there. Where nothing is, it takes the nearest thing that
// it missed by under `reach`, and a rug only if there's nothing else.
pub fn hold_at(
  point: Vector,
  reach: F64,
  selected: Thing,
  layout: Layout,
  is_finger: Bool = false,
) -> Hold? {
  near = targets(point, selected, layout).filter(it => it.gap <= reach)
  hit = near.first_where(it => it.gap <= 0.0)?.hold
    else return near.min_by(it => (is_rug(it.hold.thing, layout), it.gap))?.hold

  // A thin wall is too fine for a finger, and the rug under it can still be dragged once selected.
  if not is_finger or hit.thing == selected { return hit }
  walls =
    near.filter(it => it.hold.grip == :whole and is_thin_wall_on(it.hold.thing, hit.thing, layout))
  walls.min_by(it => it.gap)?.hold else hit
}

// Something that a press could take. `gap` is how far outside it the press is, or negative inside.
type Target { hold: Hold, gap: F64 }

// The selected thing's handles, and then every thing that's on the plan, from the top down.
fn targets(point: Vector, selected: Thing, layout: Layout) -> List<Target> {
  var all = handles(selected, layout).map(handle => Target {
    hold: Hold { thing: selected, grip: handle.grip },
    gap: (handle.at - point).length() - handle_rim,
  })

  for thing in from_the_top(layout) {
    corners = thing.corners(layout)
    if not corners.any(corner => frame.has(corner)) { continue }
    gap = List.filled_by(corners.size, edge => beyond_edge(corners, edge, point)).max()
      else continue
    all.push(Target { hold: Hold { thing, grip: :whole }, gap })
  }

  all
}

// The plan's layers, with the one that's drawn on top first.
type Layer = pieces | chalk | fixtures | rugs | door

fn layer_of(thing: Thing, layout: Layout) -> Layer {
  match thing {
    :piece(_) => :pieces
    :chalk(_) => :chalk
    :block(_) => if is_rug(thing, layout) { :rugs } else { :fixtures }
    :door => :door
  }
}

// Within a layer, what was added later is on top.
fn from_the_top(layout: Layout) -> List<Thing> {
  things.all_in(layout).reversed().sorted_by(thing => Int(layer_of(thing, layout)))
}

fn is_rug(thing: Thing, layout: Layout) -> Bool {
  thing is :block(i) and layout.blocks[i].feature == :rug
}

fn is_thin_wall_on(thing: Thing, under: Thing, layout: Layout) -> Bool {
  thing is :block(i)
    and layout.blocks[i].feature == :wall
    and min(layout.blocks[i].width, layout.blocks[i].height) <= thin_wall
    and is_rug(under, layout)
    and contact.between(thing.corners(layout), under.corners(layout)) is not none
}

// A drag stops at a limit, and never takes a centre off the plan.
pub fn Hold.dragged(self, before: Layout, from: Vector, to: Vector) -> Layout {
  var after = before
  (across, down) = (nearest_centimetre(to.x - from.x), nearest_centimetre(to.y - from.y))
  match @thing {
    :door => drag_door(edit after.door, @grip, down)
    :block(i) => drag_block(edit after.blocks[i], @grip, across, down)
    :piece(i) => drag_spot(edit after.pieces[i].spot, @grip, from, to)
    :chalk(i) => drag_spot(edit after.chalk[i].spot, @grip, from, to)
  }

  after
}

// Moves one end of a stretch of the floor, or all of it, and gives its new start and length.
fn stretched(start: Int, length: Int, end: End?, by: Int, least: Int, within: Int) -> (Int, Int) {
  match end {
    none => (start + by.clamp(-start, within - start - length), length)
    some(:far) => (start, length + by.clamp(least - length, within - start - length))
    some(:near) => {
      moved = by.clamp(-start, length - least)
      (start + moved, length - moved)
    }
  }
}

fn drag_door(edit door: Doorway, grip: Grip, down: Int) {
  end = if grip is :jamb(held) { some(held) } else { none }
  (top, width) = stretched(door.top, door.bottom - door.top, end, down, narrowest_door, floor_depth)
  door = Doorway { top, bottom: top + width }
}

fn drag_block(edit block: Block, grip: Grip, across: Int, down: Int) {
  (side, end) = if grip is :corner(x, y) { (some(x), some(y)) } else { (none, none) }
  (left, width) = stretched(block.left, block.width, side, across, thinnest_block, floor_width)
  (top, height) = stretched(block.top, block.height, end, down, thinnest_block, floor_depth)
  block = Block { ..block, left, top, width, height }
}

fn drag_spot(edit spot: Spot, grip: Grip, from: Vector, to: Vector) {
  start = spot.pose()
  if grip == :turn {
    (a, b) = (from - start.position, to - start.position)
    spot.degrees = heading_of(start.angle + a.cross(b).atan2(a.dot(b)))
  } else {
    moved = start.position + to - from
    spot.x = nearest_centimetre(moved.x.clamp(frame.left, frame.right))
    spot.y = nearest_centimetre(moved.y.clamp(frame.top, frame.bottom))
  }
}
