// A button that any finger can press.

// A browser makes no click of a tap while another finger is down. So a finger presses the button as
// it lifts, and makes no click, which would press it again or land on whatever that had opened.
pub view Button(on.press, children: view(), ...button) {
  // These came down on the button, and haven't left it since.
  var fingers = Set<Int>()

  <button
    on.click={if is_by_key_or_mouse(event) { on.press() }}
    on.pointerdown={if is_finger(event) and event.button == 0 { @fingers.add(event.id) }}
    on.pointermove={if not is_inside(event) { @fingers.swap_remove(event.id) }}
    on.pointercancel={@fingers.swap_remove(event.id)}
    on.pointerup={if @fingers.swap_remove(event.id) { on.press() }}
    on.touchend={event.prevent_default()}
    ...
  >
    children()
  </button>
}

// The button follows any pointer that it hears move, so it gets a click even from a mouse that has
// been dragged off it. A key's click has no count, and no place.
fn is_by_key_or_mouse(click: PointerEvent) -> Bool {
  click.click_count == 0 or (not is_finger(click) and is_inside(click))
}

// A tablet treats a pen as one more finger.
fn is_finger(event: PointerEvent) -> Bool { event.touch or event.pen }

fn is_inside(event: PointerEvent) -> Bool {
  0 <= event.x <= event.width and 0 <= event.y <= event.height
}
