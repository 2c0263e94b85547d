// A double click or tap that opens or closes a dialog does just what a single one does. Its second
// half would land on something that the player never aimed at, so the page doesn't get to hear it.
import browser
import ./rules/point { Point }

// The halves may be half a second apart, and a finger doesn't come down twice on the same pixel.
const longest_gap = 700ms
const widest_miss = 40.0

// `dialogs` is how many were open as it began.
data Press { at: Point, dialogs: Int }

var latest: Press? = none
var is_dropping = false

// A press that the page has heard to its end, for as long as another could be its second half.
var first_half: Press? = none

// These listeners come before any element's, and last as long as their caller.
pub fn drop_second_halves() {
  window.on_pointerdown(event => begin(event), capture: true)
  window.on_mousedown(event => if @is_dropping { drop(event) }, capture: true)
  window.on_pointerup(_ => if not @is_dropping { expect_second_half() }, capture: true)

  // A key's click has no count.
  window.on_click(event => if @is_dropping and event.detail > 0 { drop(event) }, capture: true)
}

fn begin(event: browser.PointerEvent) {
  press = Press {
    at: Point { x: event.client_x, y: event.client_y },
    dialogs: Window.find("dialog[open]", "open").size,
  }

  @is_dropping = @first_half is some(first)
    and first.dialogs != press.dialogs
    and (press.at - first.at).length() <= widest_miss

  @latest = press
  if @is_dropping { drop(event) }
}

action expect_second_half() {
  restart if running

  @first_half = @latest
  await sleep(longest_gap)
  @first_half = none
}

fn drop(event: Event) {
  event.prevent_default()
  event.stop_immediate_propagation()
}
