// Something on the sheet that can be dragged, or moved by the arrow keys.
import page
import ./geometry { Point }
import ./sheet
import ./workshop

// `offset` is from the pointer to the pin's middle, so that the pin doesn't jump when it's picked
// up.
data Grip { pointer: Int, offset: Point }

// `on.drag` gets the place that the pin is pulled to, and `on.arrow` a step of 1 in a key's
// direction.
pub view Pin(at: Point, on.drag: Point, on.arrow: Point, ...button) {
  var grip: Grip? = none

  fn pick_up(event: PointerEvent) {
    is_second_finger = event.touch and workshop.is_dragging
    if event.button != 0 or is_second_finger { return }
    @grip = Grip { pointer: event.id, offset: at.minus(on_sheet(event) else return) }
    workshop.begin_drag()
  }

  fn follow(event: PointerEvent) {
    held = @grip else return
    if held.pointer == event.id and on_sheet(event) is some(place) {
      on.drag(place.plus(held.offset))
    }
  }

  fn let_go(event: PointerEvent, is_canceled: Bool) {
    if @grip?.pointer != event.id { return }
    @grip = none
    if is_canceled { workshop.settle() } else { workshop.end_drag() }
  }

  // The events stop here, or the zoomed sheet would pan as well.
  <button
    type="button"
    class="plain pin"
    style.left="{100.0 * at.x / sheet.width}%"
    style.top="{100.0 * at.y / sheet.height}%"
    on.pointerdown={
      event.stop_propagation()
      pick_up(event)
    }
    on.pointermove={follow(event)}
    on.pointerup={let_go(event, false)}
    on.pointercancel={let_go(event, true)}
    on.keydown={
      step = arrow_step(event.key) else return
      event.prevent_default()
      event.stop_propagation()
      on.arrow(step.times(if event.shift { 5.0 } else { 1.0 }))
    }
    ...
  ></button>
}

fn on_sheet(event: PointerEvent) -> Point? {
  box = try page.rect(".mat .sheet")
  Point { x: event.client_x - box.x, y: event.client_y - box.y }.times(sheet.width / box.width)
}

table arrow_step(key: Str) -> Point? {
  "ArrowLeft"  => Point { x: -1.0, y: 0.0 }
  "ArrowRight" => Point { x: 1.0, y: 0.0 }
  "ArrowUp"    => Point { x: 0.0, y: -1.0 }
  "ArrowDown"  => Point { x: 0.0, y: 1.0 }
  else         => none
}
