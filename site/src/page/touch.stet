// A browser aims a tap at whatever is there once the finger has lifted. That can be a button which
// the tap itself has brought up, or one that has moved there as the card grew.
import browser

// The button that the latest press came down on.
var pressed_button: Element? = none

// Lets a press work no button inside `root` but the one that it came down on.
pub fn guard_buttons(root: HTMLElement) {
  root.on_pointerdown(event => @pressed_button = button_under(event), capture: true)

  // The first of these would give the button the focus.
  root.on_mousedown(event => stop_if_stray(event), capture: true)
  root.on_click(event => stop_if_stray(event), capture: true)
}

fn button_under(event: MouseEvent) -> Element? {
  element = try (try event.target).as<Element>()
  try element.closest("button")
}

fn stop_if_stray(event: MouseEvent) {
  // A key's click has a count of 0.
  if event.detail > 0
      and button_under(event) is some(button)
      and not button.is_same_node(@pressed_button) {
    event.prevent_default()
    event.stop_propagation()
  }
}
