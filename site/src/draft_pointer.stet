// Turns presses and drags on the editor's plan into edits.
import browser
import vectors { vec2 }
import ./drafting { Edition }
import ./geometry { Vector }
import ./grips { Hold }
import ./pointer { centimetres_a_pixel, least_drag, near_miss, place_of }
import ./studio

// Selecting can move the plan, by changing the page's height, so a drag is measured in the window.
data Press { edition: Edition, hold: Hold, from: Vector, in_window: Vector, is_drag: Bool = false }

// The pointer that's down, and what it has taken hold of.
var pointer_id: Int? = none
var press: Press? = none

pub action down(event: PointerEvent) {
  overlap if running

  is_second_finger = @pointer_id is some(id) and id != event.id
  if event.button != 0 or is_second_finger { return }
  cancel()
  @pointer_id = event.id

  // Unlike a mouse, a finger doesn't enter what's been typed, and selecting takes the field away.
  if event.touch or event.pen {
    if document.active_element is some(field) { field.blur() }
    await next_draw()
  }

  from = place_of(event)
  reach = near_miss * centimetres_a_pixel(event)
  hold =
    grips.hold_at(from, reach, studio.selected, studio.current, is_finger: event.touch) else return
  studio.select(hold.thing)
  if @pointer_id == event.id {
    @press = Press {
      edition: studio.edition,
      hold,
      from,
      in_window: vec2(event.client_x, event.client_y),
    }
  }
}

pub fn move(event: PointerEvent) {
  held = @press else return

  // A key, another finger or another tab may have changed the draft since the press began.
  if @pointer_id != event.id or not studio.is_current(held.edition) { return }
  pixels = vec2(event.client_x, event.client_y) - held.in_window
  if not held.is_drag and pixels.length() < least_drag { return }
  to = held.from + pixels * centimetres_a_pixel(event)
  @press = Press { ..held, is_drag: true }
  studio.preview(held.hold.dragged(studio.current, held.from, to))
}

pub fn up(event: PointerEvent) {
  if @pointer_id != event.id { return }
  studio.keep_preview()
  cancel()
}

// The browser has taken a pointer away, which may not be the one that's dragging.
pub fn interrupt(event: PointerEvent) {
  if @pointer_id == event.id { cancel() }
}

pub fn cancel() {
  @pointer_id = none
  @press = none
  studio.drop_preview()
}
