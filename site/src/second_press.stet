// The second half of a double click or a double tap, which lands on whatever the first half opened.
import browser

import ./draw/point { Point }

// A press is part of an earlier one if it comes this soon, and about a fingertip's width from it.
const longest_pause = 500ms
const farthest_stray = 48.0

// Where the last press was let go. It's none if that was a key.
var last_press: Point? = none

fn position_of(event: MouseEvent) -> Point { Point { x: event.client_x, y: event.client_y } }

task follow_presses {
  window.on_pointerup(event => @last_press = position_of(event), capture: true)
  window.on_keydown(_ => @last_press = none, capture: true)
  await until false
}

// If a click or a tap made this appear, the rest of that double click reaches nothing on the page.
// Stet's own check misses the road and the flap buttons, which act as the pointer goes down.
pub view SecondPressGuard() {
  var first_press = @last_press
  var is_dropping = false

  fn judge(event: MouseEvent) {
    @is_dropping =
      @first_press is some(first) and (position_of(event) - first).length() <= farthest_stray
    drop(event)
  }

  fn drop(event: MouseEvent) {
    if not @is_dropping { return }
    event.stop_propagation()
    event.prevent_default()
  }

  task guard {
    window.on_pointerdown(event => judge(event), capture: true)

    // These would move the focus, and press a button. A click with no count comes from a key.
    window.on_mousedown(event => drop(event), capture: true)
    window.on_click(event => if event.detail > 0 { drop(event) }, capture: true)
    await sleep(longest_pause)
    @first_press = none

    // The listeners last as long as the task, and a press that was dropped may still be held.
    await until false
  }
}
