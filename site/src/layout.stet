// A made room's floor plan, in whole centimetres and degrees, and the limits that it has to keep.
import ./aim { Heading, heading_of }
import ./fittings { Fitting, Part, Spares }
import ./floor { Door, Fixture, Floor, Obstacle }
import ./furniture { Kind }
import ./geometry { Pose, Rect, pose, rect }
import ./goal { Outline }
import ./room { Owner, Piece, Room }

pub const floor_width = nearest_centimetre(floor.width)
pub const floor_depth = nearest_centimetre(floor.depth)
pub const narrowest_door = 100
pub const most_blocks = 12
pub const thinnest_block = 20
pub const most_spares = 9
pub const longest_title = 40

pub fn nearest_centimetre(centimetres: F64) -> Int { centimetres.round().to_int_clamped() }

// Where the centre of a piece or its chalk is, and how far it has turned.
pub data Spot { x: Int, y: Int, degrees: Heading = 0 }

pub fn Spot.of(at: Pose) -> Spot {
  Spot {
    x: nearest_centimetre(at.position.x),
    y: nearest_centimetre(at.position.y),
    degrees: heading_of(at.angle),
  }
}

pub fn Spot.pose(self) -> Pose { pose(F64(@x), F64(@y), degrees: F64(@degrees)) }

pub data Doorway { top: Int, bottom: Int }

// A rug is the only one that furniture can slide over.
pub table Feature | label: Str | fixture: Fixture? {
  wall            | "Wall"     | some(:wall)
  counter         | "Counter"  | some(:counter)
  stairs          | "Stairs"   | some(:stairs)
  cartons         | "Cartons"  | some(:cartons)
  rug             | "Rug"      | none
}

// One of the upright rectangles.
pub data Block { feature: Feature, left: Int, top: Int, width: Int, height: Int }

fn Block.of(fixture: Fixture?, area: Rect) -> Block {
  Block {
    feature: Feature.all.first_where(it => it.fixture == fixture) else panic("it has no feature"),
    left: nearest_centimetre(area.left),
    top: nearest_centimetre(area.top),
    width: nearest_centimetre(area.width()),
    height: nearest_centimetre(area.height()),
  }
}

pub fn Block.area(self) -> Rect {
  rect(F64(@left), F64(@top), F64(@left + @width), F64(@top + @height))
}

pub data Placed { owner: Owner, kind: Kind, spot: Spot, fittings: List<Fitting> }
  where fittings.size == kind.legs().size

pub fn Placed.piece(self) -> Piece {
  Piece { owner: @owner, kind: @kind, start: @spot.pose(), fittings: @fittings }
}

pub data Chalked { kind: Kind, spot: Spot }

pub fn Chalked.outline(self) -> Outline { Outline { kind: @kind, pose: @spot.pose() } }

// The physics takes the pieces in the order that they're listed, so that's part of the room.
pub data Layout {
  door: Doorway = Doorway { top: 200, bottom: 400 },
  blocks: List<Block> = [],
  pieces: List<Placed> = [],
  chalk: List<Chalked> = [],
  box: Spares = Spares {},
}

pub fn Layout.of(room: Room) -> Layout {
  Layout {
    door: Doorway {
      top: nearest_centimetre(room.floor.door.top),
      bottom: nearest_centimetre(room.floor.door.bottom),
    },
    blocks: room.floor.inside().map(it => Block.of(it.fixture, it.area))
      + room.floor.rugs.map(area => Block.of(none, area)),
    pieces: room.pieces.map(it => Placed {
      owner: it.owner,
      kind: it.kind,
      spot: Spot.of(it.start),
      fittings: it.fittings,
    }),
    chalk: room.outlines.map(it => Chalked { kind: it.kind, spot: Spot.of(it.pose) }),
    box: room.spares,
  }
}

pub fn Layout.floor(self) -> Floor {
  Floor(
    Door { top: F64(@door.top), bottom: F64(@door.bottom) },
    inside: @blocks.filter_map(it => Obstacle { fixture: try it.feature.fixture, area: it.area() }),
    rugs: @blocks.filter(it => it.feature == :rug).map(it => it.area()),
  )
}

// A draft can be renamed in the middle of a try, so its title is kept apart from the room.
pub fn Layout.room(self) -> Room {
  Room {
    title: "",
    story: "",
    floor: @floor(),
    pieces: @pieces.map(it => it.piece()),
    outlines: @chalk.map(it => it.outline()),
    spares: @box,
  }
}

// Moves the outline for a kind, or adds one if it has none.
pub fn Layout.put_chalk(edit self, mark: Chalked) {
  claim identical(self, Layout { ..old self, chalk: @chalk })
  claim if (old @chalk).find_where(it => it.kind == mark.kind) is some(i) {
    identical(@chalk[..], (old @chalk).with_item_at(i, mark))
  } else {
    identical(@chalk, old @chalk + [mark])
  }

  if @chalk.find_where(it => it.kind == mark.kind) is some(i) {
    @chalk[i] = mark
  } else {
    @chalk.push(mark)
  }
}

pub type Limit =
  | title_length
  | door_in_wall
  | door_width
  | block_count
  | block_size
  | block_on_floor
  | one_piece(Owner, Kind)
  | one_chalk(Kind)
  | box_count

pub fn is_title(text: Str) -> Bool { 1 <= text.char_count() <= longest_title }

// The numbers may come from a link, so none is added to another until it's known to be small.
pub fn Layout.broken_limit(self) -> Limit? {
  spec door_fits = 0 <= @door.top and @door.top + 100 <= @door.bottom <= 600
  spec blocks_fit = @blocks.size <= 12 and every it in @blocks {
    0 <= it.left
      and 20 <= it.width
      and it.left + it.width <= 900
      and 0 <= it.top
      and 20 <= it.height
      and it.top + it.height <= 600
  }

  spec one_piece_each = every i, piece in @pieces {
    every j in 0..i {
      @pieces[j].owner != piece.owner or @pieces[j].kind != piece.kind
    }
  }

  spec one_chalk_each = every i, chalk in @chalk {
    every j in 0..i { @chalk[j].kind != chalk.kind }
  }

  spec box_fits = @box.wheels <= 9 and @box.felts <= 9 and @box.rubbers <= 9
  claim (result is none)
    == (door_fits and blocks_fit and one_piece_each and one_chalk_each and box_fits)

  if @door.top < 0 or @door.bottom > floor_depth { return :door_in_wall }
  if @door.top > @door.bottom or @door.bottom - @door.top < narrowest_door { return :door_width }
  if @blocks.size > most_blocks { return :block_count }
  for block in @blocks {
    if min(block.width, block.height) < thinnest_block { return :block_size }
    if not (0 <= block.left <= floor_width - block.width) { return :block_on_floor }
    if not (0 <= block.top <= floor_depth - block.height) { return :block_on_floor }
  }

  for i, piece in @pieces {
    if @pieces[..i].any(other => other.owner == piece.owner and other.kind == piece.kind) {
      return :one_piece(piece.owner, piece.kind)
    }
  }

  for i, chalk in @chalk {
    if @chalk[..i].any(other => other.kind == chalk.kind) { return :one_chalk(chalk.kind) }
  }

  if Part.all.any(part => @box.count(part) > most_spares) { return :box_count }
  none
}
