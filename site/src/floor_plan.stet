// The drawing that both plans are made on, which passes on what the pointer does there.
import ./floor { Floor }
import ./scenery { Scenery, frame }

pub view FloorPlan(
  floor: Floor,
  children: view(),
  on.down: PointerEvent,
  on.move: PointerEvent,
  on.up: PointerEvent,
  on.interrupt: PointerEvent,
) {
  <svg
    id="plan"
    viewBox="{frame.left} {frame.top} {frame.width()} {frame.height()}"
    role="img"
    aria-label="Floor plan"
    on.pointerdown={on.down(event)}
    on.pointermove={on.move(event)}
    on.pointerup={on.up(event)}
    on.pointercancel={on.interrupt(event)}
  >
    <Scenery floor={floor}/>
    children()
  </svg>
}
