// Keeps buttons under the finger when an edit changes the height of the preview or of the wires.
import browser
import page
import ./studio

// A page that ended above the window's foot would be scrolled back, with all of its buttons.
pub var least_height = 0.0

// Space above the wires, which makes up for a shorter preview where scrolling back can't.
pub var slack = 0.0

fn reach_foot(scroll_y: F64) { @least_height = scroll_y + F64(window.inner_height) }

task hear_presses {
  window.on_pointerdown(_ => reach_foot(window.scroll_y), capture: true)
}

task take_up_slack {
  restart on studio.route

  @slack = 0.0
}

fn wires_top() -> F64 {
  (page.rect(".wiring") else panic("the wires are always drawn")).y
}

// Call this just before an edit. It then puts the wires back where they were in the window.
pub action hold_wires() {
  restart if running

  was = wires_top()
  await next_draw()
  scroll_y = window.scroll_y + wires_top() - @slack - was
  @slack = max(0.0, -scroll_y)
  reach_foot(max(0.0, scroll_y))
  await next_draw()
  window.scroll_to(window.scroll_x, max(0.0, scroll_y))
}
