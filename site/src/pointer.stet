// Turns presses and drags on the plan into moves.
import vectors { vec2 }
import ./aim { Aim }
import ./arrow
import ./game
import ./geometry { Vector, encloses }
import ./house { TryId }
import ./scenery { frame }

// These are in screen pixels, so that a small plan is no harder to use than a large one.
pub const near_miss = 20.0
pub const least_drag = 5.0

// These are in centimetres. A handle's rim takes in the line that's drawn round it.
const leg_radius = 17.0
const handle_rim: F64 = arrow.handle_radius + 1.25

// `other_piece` is one that this press has only just selected.
type Grabbed = tip | tail | leg(Int) | selected_piece | other_piece

data Press {
  pointer: Int,
  in_try: TryId,
  piece: Int,
  grabbed: Grabbed,
  from: Vector,
  aim_before: Aim,
  is_drag: Bool = false,
}

// A key or another finger may have moved the game on since the press began.
fn Press.is_current(self) -> Bool { @in_try == game.current_try and @piece == game.selected }

var press: Press? = none

pub fn centimetres_a_pixel(event: PointerEvent) -> F64 { frame.width() / event.width }

pub fn place_of(event: PointerEvent) -> Vector {
  vec2(frame.left, frame.top) + vec2(event.x, event.y) * centimetres_a_pixel(event)
}

pub fn down(event: PointerEvent) {
  is_second_finger = @press is some(held) and held.pointer != event.id
  if event.button != 0 or is_second_finger { return }

  from = place_of(event)
  grabbed = grab(from, near_miss * centimetres_a_pixel(event))
  if not game.can_shove { return }
  @press = Press {
    pointer: event.id,
    in_try: game.current_try,
    piece: game.selected,
    grabbed,
    from,
    aim_before: game.aim,
  }
}

// Works out what's been pressed, and selects it if it's another piece.
fn grab(point: Vector, reach: F64) -> Grabbed {
  if game.can_shove {
    to_tip = (arrow.tip(game.aim, game.body) - point).length()
    to_tail = (arrow.tail(game.aim, game.body) - point).length()

    // Whatever is drawn on top comes first, and only then a handle that was narrowly missed.
    if to_tip < handle_rim { return :tip }
    if to_tail < handle_rim { return :tail }
    if leg_at(point) is some(leg) { return :leg(leg) }
    if min(to_tip, to_tail) < reach {
      return if to_tip < to_tail { :tip } else { :tail }
    }
  }

  // Dragging the bare floor moves the tip too, which keeps a finger out of the way of the ghost.
  piece = piece_at(point) else return :tip
  if piece == game.selected { return :selected_piece }
  game.select(piece)
  :other_piece
}

fn leg_at(point: Vector) -> Int? {
  game.body.legs().find_where(leg => (leg - point).length() < leg_radius)
}

fn piece_at(point: Vector) -> Int? {
  game.job.bodies.find_where(body => not body.is_gone() and encloses(body.corners(), point))
}

fn press_of(event: PointerEvent) -> Press? {
  held = try @press
  if held.pointer == event.id and held.is_current() { held } else { none }
}

pub fn move(event: PointerEvent) {
  held = press_of(event) else return
  to = place_of(event)
  moved = to - held.from
  if not held.is_drag and moved.length() < least_drag * centimetres_a_pixel(event) { return }

  @press = Press { ..held, is_drag: true }
  (before, body) = (held.aim_before, game.body)
  game.set_aim(match held.grabbed {
    :tip => arrow.with_tip_at(before, body, arrow.tip(before, body) + moved)
    :tail => arrow.with_line_through(before, body, arrow.tail(before, body) + moved)
    else => arrow.drawn(body, held.from, to)
  })
}

pub fn up(event: PointerEvent) {
  if press_of(event) is some(held) and not held.is_drag { click(held) }
  if @press?.pointer == event.id { @press = none }
}

fn click(held: Press) {
  match held.grabbed {
    :leg(leg) => game.fit_next(leg)
    :selected_piece => game.set_aim(arrow.with_line_through(game.aim, game.body, held.from))
    else => {}
  }
}

// The browser has taken a pointer away, which may not be the one that's dragging.
pub fn interrupt(event: PointerEvent) {
  if @press?.pointer == event.id { cancel() }
}

// Abandons a drag, and puts the aim back.
pub fn cancel() {
  held = @press.take() else return
  if held.is_current() { game.set_aim(held.aim_before) }
}
