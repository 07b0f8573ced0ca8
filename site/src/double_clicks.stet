// When a click closes a dialog or a menu, the rest of a double click would land on whatever lay
// behind it. Stet drops some of that by itself, but none that lands on the floor.
import browser
import widgets/dialog

// From the end of one click to the start of the next.
const longest_gap_ms = 500.0

// How far apart the two may land, in pixels.
const mouse_slack = 10.0
const finger_slack = 40.0

// `covers` is how many dialogs and menus were open as it began, and `time` is when it ended.
data Press { x: F64, y: F64, time: F64, covers: Size }

// A stray press counts as more of the one before it.
var latest = Press { x: 0.0, y: 0.0, time: 0.0, covers: 0 }

fn is_uncovered() -> Bool { @latest.covers > 0 and covers_now() < @latest.covers }

fn covers_now() -> Size {
  document.query_selector_all("dialog[open], [role=listbox]").size
}

// Whatever acts on a pointerdown has to ask this. Clicks are dropped before they get anywhere.
pub fn is_stray(event: PointerEvent) -> Bool {
  distance = (event.client_x - @latest.x).hypot(event.client_y - @latest.y)
  event.time_stamp - @latest.time <= longest_gap_ms
    and distance <= (if event.touch or event.pen { finger_slack } else { mouse_slack })
    and is_uncovered()
}

// These two have to hear every press, so the page's outermost element calls them.
pub fn press(event: PointerEvent) {
  if is_stray(event) { return }
  (x, y) = (event.client_x, event.client_y)
  @latest = Press { x, y, time: event.time_stamp, covers: covers_now() }
}

pub fn lift(event: PointerEvent) { @latest.time = event.time_stamp }

// Use this in place of `dialog.Dialog`, which keeps its pointerdowns from the page. A
// `dialog.AlertDialog` lets them through, and so needs nothing of the kind.
pub view Dialog(on.close, children: view(), ...dialog) {
  <dialog.Dialog on.close={on.close()} on.pointerdown={press(event)} ...>children()</dialog.Dialog>
}

// A browser can't scroll until a listener for touches has run, so these aren't always there.
task drop_strays {
  run while @latest.covers > 0

  window.on_touchstart(event => drop_if_uncovered(event), capture: true, passive: false)
  window.on_mousedown(event => drop_if_uncovered(event), capture: true)

  // A click that's made by a key, or by the page itself, has no count.
  window.on_click(event => if event.detail > 0 { drop_if_uncovered(event) }, capture: true)
  await until false
}

fn drop_if_uncovered(event: Event) {
  if not is_uncovered() { return }
  event.prevent_default()
  event.stop_immediate_propagation()
}
