// Turns presses and drags on the game's plan into moves.
import ./aim { Aim }
import ./arrow
import ./game
import ./geometry { Vector, encloses }
import ./house { TryId }
import ./press { Press, centimetres_a_pixel, place_of, reach_of, rim_of }

// These are in centimetres.
const leg_radius = 17.0
const handle_rim = rim_of(arrow.handle_radius)

// `other_piece` is one that this press has only just selected.
type Grabbed = tip | tail | leg(Int) | selected_piece | other_piece

data Aiming { in_try: TryId, piece: Int, grabbed: Grabbed, from: Vector, aim_before: Aim }

// A key or another finger may have moved the game on since the press began.
fn Aiming.is_current(self) -> Bool { @in_try == game.current_try and @piece == game.selected }

var press = Press<Aiming>()

// A press that can't aim anything doesn't begin, and so leaves the plan free for another finger.
pub fn down(event: PointerEvent) {
  if not @press.can_begin(event) { return }
  from = place_of(event)
  grabbed = grab(from, reach_of(event))
  if not game.can_shove { return }
  @press.begin(event, Aiming {
    in_try: game.current_try,
    piece: game.selected,
    grabbed,
    from,
    aim_before: game.aim,
  })
}

// Works out what's been pressed, and selects it if it's another piece.
fn grab(point: Vector, reach: F64) -> Grabbed {
  if game.can_shove {
    to_tip = (arrow.tip(game.aim, game.body) - point).length()
    to_tail = (arrow.tail(game.aim, game.body) - point).length()

    // Whatever is drawn on top comes first, and only then a handle that was narrowly missed.
    if to_tip < handle_rim { return :tip }
    if to_tail < handle_rim { return :tail }
    if leg_at(point) is some(leg) { return :leg(leg) }
    if min(to_tip, to_tail) < reach {
      return if to_tip < to_tail { :tip } else { :tail }
    }
  }

  // Dragging the bare floor moves the tip too, which keeps a finger out of the way of the ghost.
  piece = piece_at(point) else return :tip
  if piece == game.selected { return :selected_piece }
  game.select(piece)
  :other_piece
}

fn leg_at(point: Vector) -> Int? {
  game.body.legs().find_where(leg => (leg - point).length() < leg_radius)
}

fn piece_at(point: Vector) -> Int? {
  game.job.bodies.find_where(body => not body.is_gone() and encloses(body.corners(), point))
}

fn aiming() -> Aiming? {
  held = try @press.held
  if held.is_current() { held } else { none }
}

pub fn move(event: PointerEvent) {
  if not @press.is_by(event) { return }
  held = aiming() else return
  to = place_of(event)
  moved = to - held.from
  if not @press.drags(moved, pixel: centimetres_a_pixel(event)) { return }

  (before, body) = (held.aim_before, game.body)
  game.set_aim(match held.grabbed {
    :tip => arrow.with_tip_at(before, body, arrow.tip(before, body) + moved)
    :tail => arrow.with_line_through(before, body, arrow.tail(before, body) + moved)
    else => arrow.drawn(body, held.from, to)
  })
}

pub fn up(event: PointerEvent) {
  if not @press.is_by(event) { return }
  if aiming() is some(held) and not @press.is_drag { click(held) }
  @press.end()
}

fn click(held: Aiming) {
  match held.grabbed {
    :leg(leg) => game.fit_next(leg)
    :selected_piece => game.set_aim(arrow.with_line_through(game.aim, game.body, held.from))
    else => {}
  }
}

// The browser has taken a pointer away, which may not be the one that's dragging.
pub fn interrupt(event: PointerEvent) {
  if @press.is_by(event) { cancel() }
}

// Abandons a drag, and puts the aim back.
pub fn cancel() {
  if aiming() is some(held) { game.set_aim(held.aim_before) }
  @press.end()
}
