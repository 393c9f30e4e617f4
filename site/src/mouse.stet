// The browser only sends pointerup once every button is up. Letting go of one of several comes as a
// move, so whatever the main button holds has to ask this at each move.
import browser

// A finger or a pen counts as the main button for as long as it touches.
pub fn is_main_button_up(event: PointerEvent) -> Bool {
  browser.event_of(event.handle)?.as<MouseEvent>() is some(mouse) and mouse.buttons & 1 == 0
}
