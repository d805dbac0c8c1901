// Tells the rest of a double click or a double tap from a press of its own.

const double_press_ms = 500.0
const double_press_pixels = 24.0

data Press { time_ms: F64, x: F64, y: F64 }

// This is the pointer's last press that wasn't a repeat.
var last_press: Press? = none

// Not every browser counts taps, so this also goes by when they were made, which on a busy page is
// well before they're heard. A key's press has no count, and is always a press of its own.
pub fn is_repeat(click: PointerEvent) -> Bool {
  if click.click_count == 0 { return false }
  press = Press { time_ms: click.time_stamp, x: click.client_x, y: click.client_y }
  if click.click_count > 1 or (@last_press is some(last) and press.is_close_after(last)) {
    return true
  }

  @last_press = press
  false
}

fn Press.is_close_after(self, earlier: Press) -> Bool {
  @time_ms - earlier.time_ms < double_press_ms
    and (@x - earlier.x).hypot(@y - earlier.y) < double_press_pixels
}
