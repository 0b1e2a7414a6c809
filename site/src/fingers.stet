// Tells a pinch from a stroke. A pinch is two or more fingers, of which one is on the lanes, and it
// lasts until they've all lifted. It's followed by touch events, since pointer events stop once the
// browser begins to zoom.
import browser
import ./studio

// What the pinch's fingers landed on.
var touched = List<Element>()
pub live is_pinching = not @touched.is_empty()

// Whether this is a finger that isn't the first. Its pointerdown comes before its touchstart, so a
// lane hears of it before the pinch has begun.
pub fn is_extra(handle: EventHandle) -> Bool {
  browser.event_of(handle)?.as<browser.PointerEvent>() is some(pointer)
    and pointer.pointer_type == "touch"
    and not pointer.is_primary
}

fn land(event: TouchEvent) {
  if event.touches.size < 2 { return }
  elements = event.touches.filter_map(touch => touch.target.as<Element>())
  if @is_pinching or elements.any(element => element.closest(".stage") is not none) {
    @touched = elements
    studio.freeze()
  }
}

fn lift(event: TouchEvent) {
  if event.touches.is_empty() {
    @touched = []
    studio.thaw()
  }
}

task hear_landings {
  window.on_touchstart(event => land(event), capture: true, passive: true)
}

// The window doesn't hear a finger lift if the element that it landed on has gone.
task hear_lifts {
  run while @is_pinching
  restart on @touched

  for element in @touched {
    element.on_touchend(event => lift(event))
    element.on_touchcancel(event => lift(event))
  }
}
