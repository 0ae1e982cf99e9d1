// Keeps the second half of a double click or tap from whatever the first half has uncovered. Stet
// does that by itself for some controls, but the board acts on a press and not on a click.
import browser

const within_time = 500ms
const within_pixels = 24.0

var latest_release: MouseEvent? = none
var first_half: MouseEvent? = none
var is_dropping = false

// Call this for a press that puts something else under the pointer. After a key, it does nothing.
pub action drop_second_half() {
  restart if running

  @first_half = @latest_release

  // A press that's made while a slow phone is busy with a new puzzle is only heard afterward.
  await next_draw()
  await sleep(within_time)
  @first_half = none
}

// These hear each event before any of the page's handlers do.
task listen {
  window.on_pointerdown(event => begin_press(event), capture: true)
  window.on_pointerup(event => @latest_release = event, capture: true)
  window.on_keydown(_ => @latest_release = none, capture: true)

  // A click that's made by a key or a screen reader has a detail of 0.
  window.on_click(event => if @is_dropping and event.detail > 0 { drop(event) }, capture: true)
}

fn begin_press(event: MouseEvent) {
  @is_dropping = @first_half is some(first) and are_near(first, event)
  if @is_dropping { drop(event) } else { @first_half = none }
}

// This goes by the screen, since the page may scroll or be zoomed.
fn are_near(a: MouseEvent, b: MouseEvent) -> Bool {
  (a.screen_x - b.screen_x).hypot(a.screen_y - b.screen_y) <= within_pixels
}

// Left to the browser, a press would also move the focus or select a word.
fn drop(event: MouseEvent) {
  event.stop_propagation()
  event.prevent_default()
}
