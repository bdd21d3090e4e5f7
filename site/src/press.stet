// What a pointer does alike on both plans: where it is, which one counts, and when it's dragging.
import vectors { vec2 }
import ./geometry { Vector }
import ./scenery { frame }

// These are in screen pixels, so that a small plan is no harder to use than a large one.
const near_miss = 20.0
const least_drag = 5.0

// The style sheets draw a line this many centimetres thick round every handle.
const handle_line = 2.5

// How far from its middle a handle can be pressed, which takes in the outer half of its line.
pub fn rim_of(handle_radius: F64) -> F64 { handle_radius + handle_line / 2.0 }

pub fn centimetres_a_pixel(event: PointerEvent) -> F64 { frame.width() / event.width }

pub fn place_of(event: PointerEvent) -> Vector {
  vec2(frame.left, frame.top) + vec2(event.x, event.y) * centimetres_a_pixel(event)
}

// How many centimetres a press may miss something by, and still take it.
pub fn reach_of(event: PointerEvent) -> F64 { near_miss * centimetres_a_pixel(event) }

// The one pointer that's down on a plan, if any is, and what it has taken hold of.
pub type Press<Held> {
  pointer: Int? = none,
  pub readonly held: Held? = none,
  pub readonly is_drag: Bool = false,
}

pub fn Press.new() -> Press<Held> { Press {} }

// Only the main button begins a press, and a second finger doesn't.
pub fn Press.can_begin(self, event: PointerEvent) -> Bool {
  event.button == 0 and (@pointer is none or @is_by(event))
}

pub fn Press.begin(edit self, event: PointerEvent, take held: Held?) {
  self = Press { pointer: event.id, held }
}

pub fn Press.is_by(self, event: PointerEvent) -> Bool { @pointer == event.id }

// A press is a click until it has moved far enough, and a drag from then on. `pixel` is the length
// of a screen pixel, in the units of `moved`.
pub fn Press.drags(edit self, moved: Vector, pixel: F64 = 1.0) -> Bool {
  if moved.length() >= least_drag * pixel { @is_drag = true }
  @is_drag
}

pub fn Press.end(edit self) { self = Press {} }
