// Turns presses and drags on the editor's plan into edits.
import browser
import vectors { vec2 }
import ./drafting { Edition }
import ./geometry { Vector }
import ./grips { Hold }
import ./press { Press, centimetres_a_pixel, place_of, reach_of }
import ./studio

// Selecting can move the plan, by changing the page's height, so a drag is measured in the window.
data Editing { edition: Edition, hold: Hold, from: Vector, in_window: Vector }

var press = Press<Editing>()

fn in_window(event: PointerEvent) -> Vector { vec2(event.client_x, event.client_y) }

// A press begins at once, and keeps other fingers out even if it takes hold of nothing.
pub action down(event: PointerEvent) {
  overlap if running

  if not @press.can_begin(event) { return }
  cancel()
  @press.begin(event, none)

  // Unlike a mouse, a finger doesn't enter what's been typed, and selecting takes the field away.
  if event.touch or event.pen {
    if document.active_element is some(field) { field.blur() }
    await next_draw()
  }

  from = place_of(event)
  hold = grips.hold_at(
    from,
    reach_of(event),
    studio.selected,
    studio.current,
    is_finger: event.touch,
  ) else return
  studio.select(hold.thing)

  // The finger may have been lifted during the wait.
  if not @press.is_by(event) { return }
  @press.begin(event, Editing { edition: studio.edition, hold, from, in_window: in_window(event) })
}

pub fn move(event: PointerEvent) {
  if not @press.is_by(event) { return }
  held = copy @press.held else return

  // A key, another finger or another tab may have changed the draft since the press began.
  if not studio.is_current(held.edition) { return }
  pixels = in_window(event) - held.in_window
  if not @press.drags(pixels) { return }
  to = held.from + pixels * centimetres_a_pixel(event)
  studio.preview(held.hold.dragged(studio.current, held.from, to))
}

pub fn up(event: PointerEvent) {
  if not @press.is_by(event) { return }
  studio.keep_preview()
  cancel()
}

// The browser has taken a pointer away, which may not be the one that's dragging.
pub fn interrupt(event: PointerEvent) {
  if @press.is_by(event) { cancel() }
}

pub fn cancel() {
  @press.end()
  studio.drop_preview()
}
