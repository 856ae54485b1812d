// A button that each finger presses, whatever the other fingers are doing.

// A browser sends no click for a long tap, or for one while another finger is down. So this follows
// each finger itself, and takes clicks only from a mouse, a pen or the keyboard.
pub view FingerButton(is_on: Bool, on.press, children: view(), ...button) {
  var fingers = Set<Int>()

  // Not every browser marks a tap's click as a touch.
  var was_touched_last = false

  fn is_at(event: PointerEvent) -> Bool {
    is_on and 0.0 <= event.x <= event.width and 0.0 <= event.y <= event.height
  }

  fn land(event: PointerEvent) {
    @was_touched_last = event.touch
    if event.touch and is_at(event) { @fingers.add(event.id) }
  }

  fn lift(event: PointerEvent) {
    if @fingers.swap_remove(event.id) and is_at(event) { on.press() }
  }

  fn click(event: PointerEvent) {
    is_from_tap = event.touch or (@was_touched_last and event.click_count > 0)
    if not is_from_tap { on.press() }
  }

  <button
    ...
    disabled={not is_on}
    on.pointerdown={land(event)}
    on.pointerup={lift(event)}
    on.pointercancel={_ = @fingers.swap_remove(event.id)}
    on.click={click(event)}
    on.contextmenu={if @was_touched_last { event.prevent_default() }}
  >
    children()
  </button>
}
