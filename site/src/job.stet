// One attempt at a room. Every move that a player makes goes through here.
import ./aim { Aim }
import ./body { Body }
import ./bump { Bump }
import ./fittings { Fitting, Kit, Part }
import ./floor { outdoors_x }
import ./geometry { Vector }
import ./goal { Outline }
import ./physics
import ./room { Room }
import ./trail { Trail }

// Knocks that are closer together than this, in centimetres, leave one scuff between them.
const scuff_size = 30.0

pub type Status = waiting | sliding | kept | gone | missed

// The lists, apart from `scuffs`, have an entry for each of the room's pieces.
pub type Job {
  pub readonly room: Room,
  pub readonly kit: Kit,
  pub readonly bodies: List<Body>,
  pub readonly is_shoved: List<Bool>,
  pub readonly trails: List<Trail>,
  pub readonly scuffs: List<Vector> = [],
}
  claim @bodies.size == @is_shoved.size == @trails.size == @kit.fitted.size == @room.pieces.size

  // Each leg has exactly one fitting.
  claim every i, piece in @room.pieces {
    @bodies[i].kind == piece.kind and @kit.fitted[i].size == piece.kind.legs().size
  }

  // The fittings on the legs and in the box are always the ones that the room began with.
  claim every part: Part { @kit.total(part) == supplied(@room, part) }

spec fn supplied(room: Room, part: Part) -> Int {
  room.spares.count(part)
    + room.pieces.sum(piece => piece.fittings.count(fitting => fitting.part() == part))
}

pub fn Job.new(take room: Room) -> Job {
  claim identical(result.room, old room) and result.scuffs.is_empty()
  claim every i, piece in result.room.pieces {
    identical(result.bodies[i].pose, piece.start)
      and result.bodies[i].is_still()
      and result.kit.fitted[i] == piece.fittings
      and not result.is_shoved[i]
  }

  kit = Kit(room.pieces.map(piece => piece.fittings), room.spares)
  bodies = room.pieces.map(piece => Body { kind: piece.kind, pose: piece.start })
  trails = room.pieces.map(piece => Trail(piece.start))
  Job { kit, bodies, trails, is_shoved: List.filled(room.pieces.size, false), room }
}

pub fn Job.is_still(self) -> Bool {
  claim result == every body in @bodies { body.is_still() }

  @bodies.all(body => body.is_still())
}

pub fn Job.is_done(self) -> Bool {
  // Only where the pieces are counts, and not whether they were shoved or knocked there.
  spec are_filled = every outline in @room.outlines {
    @bodies.count(body => outline.accepts(body)) == 1
  }

  spec are_placed = every piece in 0..@bodies.size { @status(piece) is :kept | :gone }
  claim result == (are_filled and are_placed)

  goal.is_arranged(@bodies, @room.outlines)
}

pub fn Job.status(self, piece: Int) -> Status {
  spec body = @bodies[piece]
  claim (result == :kept) == any outline in @room.outlines { outline.accepts(body) }
  claim (result == :sliding) == not body.is_still()
  claim (result == :gone) == (result != :kept and body.is_gone())
  claim if result is :waiting | :missed { (result == :missed) == @is_shoved[piece] }

  if not @bodies[piece].is_still() { return :sliding }
  if goal.is_kept(@bodies[piece], @room.outlines) { return :kept }
  if @bodies[piece].is_gone() { return :gone }
  if @is_shoved[piece] { :missed } else { :waiting }
}

// Whether a piece has gone, although its outline has nothing else to fill it.
pub fn Job.is_lost(self, piece: Int) -> Bool {
  // It's never said of a piece that's still here, and always once all of a wanted kind have gone.
  spec kind = @room.pieces[piece].kind
  spec is_wanted = any outline in @room.outlines { outline.kind == kind }
  spec have_all_gone = every body in @bodies { body.kind != kind or body.is_gone() }
  claim if result { is_wanted and @bodies[piece].is_gone() }
  claim if is_wanted and have_all_gone { result }

  twin = @room.twin_of(piece) else piece
  @bodies[piece].is_gone() and @bodies[twin].is_gone() and @room.outline_for(piece) is not none
}

// The corners that spoil a near miss. There are none for a piece that has no corner on the chalk.
pub fn Job.stray_corners(self, piece: Int) -> List<Vector> {
  outline = @room.outline_for(piece) else return []
  outside = outline.corners_outside(@bodies[piece])
  if outside.size < @bodies[piece].corners().size { outside } else { [] }
}

// How far a piece's centre is from the centre of its outline, to the nearest centimetre.
pub fn Job.centimetres_off(self, piece: Int) -> Int? {
  claim if @room.outline_for(piece) is some(outline) {
    distance = outline.distance_to(@bodies[piece])
    if 0.0 <= distance <= 1e6 {
      result is some(shown) and (F64(shown) - distance).abs() < 0.500001
    }
  } else {
    result is none
  }

  outline = try @room.outline_for(piece)
  outline.distance_to(@bodies[piece]).round().to_int()
}

// Whether a piece can be refitted and shoved now.
pub fn Job.is_ready(self, piece: Int) -> Bool {
  // This is the rule that `fit` and `shove` both go by. So a piece gets a single shove and then
  // keeps its fittings, one that has been carted off is out of reach, and a finished room stays
  // finished.
  spec is_at_rest = every body in @bodies { body.is_still() }
  spec is_out = every corner in @bodies[piece].corners() { corner.x > outdoors_x - 0.1 }
  claim result == (is_at_rest and not @is_shoved[piece] and not is_out and not @is_done())

  @is_still() and not @is_shoved[piece] and not @bodies[piece].is_gone() and not @is_done()
}

pub fn Job.first_ready(self) -> Int? {
  claim if result is some(piece) { 0 <= piece < @bodies.size and @is_ready(piece) }
  claim every piece in 0..(result else @bodies.size) { not @is_ready(piece) }

  for piece in 0..@bodies.size {
    if @is_ready(piece) { return piece }
  }

  none
}

pub fn Job.fit(edit self, piece: Int, leg: Int, fitting: Fitting) -> ignorable Bool {
  require 0 <= piece < @bodies.size, 0 <= leg < @kit.fitted[piece].size

  // The rule: it's done exactly when the piece is ready and the part is there to be had.
  claim result == (old @is_ready(piece) and old @kit.can_fit(piece, leg, fitting.part()))
  claim if result { @kit.fitted[piece][leg] == fitting } else { identical(self, old self) }

  // No other leg changes, and nor does any piece, shove or scuff.
  claim every i, legs in old @kit.fitted {
    every j, before in legs { (i == piece and j == leg) or @kit.fitted[i][j] == before }
  }

  claim identical(@is_shoved, old @is_shoved) and identical(@bodies, old @bodies)
  claim identical(@room, old @room) and identical(@scuffs, old @scuffs)

  @is_ready(piece) and @kit.fit(piece, leg, fitting)
}

spec fn launched(body: Body, aim: Aim) -> Body {
  var after = body
  aim.launch(edit after)
  after
}

pub fn Job.shove(edit self, piece: Int, aim: Aim) -> ignorable Bool {
  require 0 <= piece < @bodies.size

  // The rule: it's given exactly when the piece is ready, and that uses up the piece's one shove.
  claim result == old @is_ready(piece)
  claim if not result { identical(self, old self) }
  claim if result { @is_shoved == (old @is_shoved).with_item_at(piece, true) }

  // It takes nothing from the box, and leaves no scuff yet.
  claim identical(@kit, old @kit)
  claim identical(@room, old @room) and identical(@scuffs, old @scuffs)

  // A shove only sets one piece going, with the aim that was asked for. Nothing has moved yet.
  claim if result { identical(@bodies[piece], launched(old @bodies[piece], aim)) }
  claim every i, body in old @bodies {
    identical(@bodies[i].pose, body.pose) and (i == piece or identical(@bodies[i], body))
  }

  if not @is_ready(piece) { return false }
  @is_shoved[piece] = true
  aim.launch(edit @bodies[piece])
  true
}

pub fn Job.rechalk(edit self, outlines: List<Outline>) {
  claim @is_rechalked(old self, outlines)

  @room.outlines = outlines
}

// The chalk is new, and every piece, fitting, used shove, track and scuff is as it was.
pub spec fn Job.is_rechalked(self, before: Job, outlines: List<Outline>) -> Bool {
  identical(@room, Room { ..before.room, outlines })
    and identical(@bodies, before.bodies)
    and identical(@kit, before.kit)
    and identical(@is_shoved, before.is_shoved)
    and identical(@trails, before.trails)
    and identical(@scuffs, before.scuffs)
}

// Moves the furniture on by one tick.
pub fn Job.advance(edit self) -> ignorable List<Bump> {
  claim identical(@kit, old @kit) and identical(@is_shoved, old @is_shoved)
  claim identical(@room, old @room)

  // The room is unscuffed until the first bump on a wall or fixture, however gentle that is.
  spec has_hit = any bump in result { bump.against == :fixture }
  claim @scuffs.is_empty() == (old @scuffs.is_empty() and not has_hit)

  // No scuff is ever rubbed out, and each new one is where such a bump was.
  claim @scuffs.size >= old @scuffs.size and identical(@scuffs[..old @scuffs.size], old @scuffs[..])
  claim every scuff in @scuffs[old @scuffs.size..] {
    any bump in result { bump.against == :fixture and identical(bump.point, scuff) }
  }

  bumps = physics.advance(edit @bodies, @kit.fitted, @room.floor)
  for piece, edit trail in @trails { trail.follow(@bodies[piece].pose) }
  for bump in bumps {
    is_new = @scuffs.all(scuff => (scuff - bump.point).length() > scuff_size)
    if bump.against == :fixture and is_new { @scuffs.push(bump.point) }
  }

  bumps
}

pub fn Job.settle(edit self) {
  claim identical(@room, old @room) and identical(@is_shoved, old @is_shoved)

  while not @is_still() { @advance() }
}
