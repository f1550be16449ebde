// The grid goes by what's under the pointer, and that changes whenever the rows move, as when a row
// that's half hidden is scrolled into sight. Here a press keeps its cell until the pointer moves.
import browser

// A hand that's held still can be off by this many pixels.
const slack = 4.0

var pressed_at = (0.0, 0.0)
var is_finger = false

fn is_still(event: MouseEvent) -> Bool {
  (x, y) = @pressed_at
  (event.client_x - x).abs() <= slack and (event.client_y - y).abs() <= slack
}

// The grid then hears neither of a cell that slides under a held button, nor of the second press of
// a double click. Nor does it hear a finger arrive, which it would take for a drag from the last
// tap.
pub fn keep_to_pressed_cell(sheet: HTMLElement) {
  sheet.on_pointerdown(event => @is_finger = event.pointer_type == "touch", capture: true)
  sheet.on_pointerenter(hear_arrival, capture: true)
  sheet.on_mousedown(hear_press, capture: true)
}

fn hear_arrival(event: browser.PointerEvent) {
  if is_still(event) or event.pointer_type == "touch" { event.stop_propagation() }
}

fn hear_press(event: MouseEvent) {
  if event.detail > 1 and is_still(event) { event.stop_propagation() }
  @pressed_at = (event.client_x, event.client_y)
}

// Ask as the button goes down, since by the time of the click the cell may have moved away.
pub fn is_tap_on_cell(event: PointerEvent) -> Bool {
  target = browser.event_of(event.handle)?.target?.as<browser.Element>()
  @is_finger and target?.closest("td") is not none
}
