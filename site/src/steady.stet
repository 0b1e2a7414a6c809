// Keeps buttons under the finger when an edit changes the height of the preview or of the wires.
import browser
import page
import ./room { Room }
import ./scene
import ./studio

// A page that ended above the window's foot would be scrolled back, with all of its buttons.
pub var least_height = 0.0

// Space above the wires, which makes up for a shorter preview where scrolling back can't.
pub var slack = 0.0

fn reach_foot(scroll_y: F64) { @least_height = scroll_y + F64(window.inner_height) }

task hear_presses {
  window.on_pointerdown(_ => reach_foot(window.scroll_y), capture: true)
}

task take_up_slack {
  restart on studio.route

  @slack = 0.0
}

// Measured from the top of the window.
fn wires_top() -> F64 {
  (page.rect(".wiring") else panic("the wires are always drawn")).y
}

// Changes the wires of the room that's shown, and leaves their list where it was in the window. The
// preview above them may gain or lose rows, since a wire changes the repeat.
pub fn change_wires(make_change: pure fn(edit Room)) {
  hold_wires()
  studio.change_room(scene.letter, make_change)
}

// This measures before it first waits, and so before the change.
action hold_wires() {
  restart if running

  top_in_window = wires_top()
  await next_draw()

  // How far down the page the wires now are without any slack, and the scroll that would bring them
  // back to their old place in the window.
  top_in_page = window.scroll_y + wires_top() - @slack
  wanted_scroll = top_in_page - top_in_window

  // The page can't scroll back past its top, so slack makes up the rest. It can't scroll past its
  // foot either, so it's first drawn long enough.
  scroll_y = max(0.0, wanted_scroll)
  @slack = scroll_y - wanted_scroll
  reach_foot(scroll_y)
  await next_draw()
  window.scroll_to(window.scroll_x, scroll_y)
}
