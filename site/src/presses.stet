// Decides whether a press counts. The file follows a touch from landing to lifting:
//
// 1. It lands, and the window hears first. A stray press goes no further.
// 2. A lane, a socket or a slider then hears of it, and asks whether it may act.
// 3. The fingers are counted. A second one begins a pinch, which takes back what the first did.
// 4. It may rest, and bring up a context menu.
// 5. The browser may take it over to scroll, which also takes back what it did.
// 6. It lifts, and what it did is saved.
// 7. Its click comes, unless that's swallowed.
//
// A mouse goes the same way, without stage 3. What a press does once it counts is in drags.stet.
import browser
import ./drags
import ./studio

const pause = 400ms

// How many pixels apart the two halves of a double tap may be.
const reach = 40.0

// The last press that counted, and the dialogs, menus, forms and notice that it might close.
data Press { down: browser.PointerEvent, open: List<Element>, has_picked: Bool = false }

var last: Press? = none

// Whether the press that's down is a stray one.
var is_stray = false

// Whether the next click is kept from the page. It's still set after its press has lifted.
var swallows_click = false

// Whether the browser has taken a press over, and none has counted since.
var was_taken_over = false

// The labels of the sliders whose finger is still down, but has gone on to scroll the page.
var deserted_sliders = Set<Text>()

// What a pinch's fingers landed on.
var pinched = List<Element>()

pub live is_pinching = not @pinched.is_empty()

// These come before any element's own handlers.
task listen {
  window.on_pointerdown(event => land(event), capture: true)
  window.on_touchstart(event => count_fingers(event), capture: true, passive: true)
  window.on_pointercancel(_ => hand_over(), capture: true)
  window.on_pointerup(_ => lift(), capture: true)
  window.on_click(event => click(event), capture: true)
  window.on_change(event => pick(event), capture: true)
}

// 1. It lands.

fn land(event: browser.PointerEvent) {
  @is_stray = follows_closing(event) or stops_page(event)
  @swallows_click = @is_stray
  if @is_stray {
    swallow(event)
    return
  }

  @was_taken_over = false
  target = event.target?.as<Element>() else return

  // A tap's click goes to whatever is there as it ends, which may be the story that it has opened.
  @swallows_click = target.closest(".lane, #patch-bay") is not none
  var open = document.query_selector_all("dialog, [role=menu], form")
  if target.closest(".toast") is some(notice) { open.push(notice) }
  @last = Press { down: event, open }
}

// Whether this is the second half of a double click, whose first half closed something.
fn follows_closing(event: browser.PointerEvent) -> Bool {
  if not await_second_half.running { return false }
  Press { down, open, has_picked } = copy @last else return false
  has_picked
    or (open.any(element => not element.is_connected)
      and (event.client_x - down.client_x).hypot(event.client_y - down.client_y) <= reach)
}

// Whether this touch is on a page that's still gliding, or has only just stopped.
fn stops_page(event: browser.PointerEvent) -> Bool {
  await_stillness.running and event.pointer_type != "mouse"
}

fn swallow(event: browser.Event) {
  event.prevent_default()
  event.stop_propagation()
}

// 2. What it landed on asks whether it may act.

pub fn may_stroke(event: PointerEvent) -> Bool {
  event.button == 0 and not event.ctrl and not @is_pinching and not is_extra_finger(event)
}

pub fn may_pull(event: PointerEvent) -> Bool { event.button == 0 and not @is_pinching }

// The browser moves a slider by itself, even under a stray press or a finger that's scrolling.
pub fn may_slide(label: Str) -> Bool { not @is_stray and not @deserted_sliders.has(label) }

// A lane hears of a second finger before it's been counted. A stroke that began then would save the
// first finger's, which the pinch is about to take back.
fn is_extra_finger(event: PointerEvent) -> Bool {
  browser.event_of(event.handle)?.as<browser.PointerEvent>() is some(pointer)
    and pointer.pointer_type == "touch"
    and not pointer.is_primary
}

// 3. The fingers are counted.

// A pinch is two or more fingers, of which one is on the lanes, and it lasts until they've all
// lifted. It's followed by touch events, since pointer events stop once the browser begins to zoom.
fn count_fingers(event: TouchEvent) {
  if event.touches.size < 2 { return }
  elements = event.touches.filter_map(touch => touch.target.as<Element>())
  if @is_pinching or elements.any(element => element.closest(".stage") is not none) {
    @pinched = elements
    studio.freeze()
  }
}

// A finger that sets off up or down from a lane scrolls the page, unless it's on a knob.
pub fn holds_page_still() -> Bool { drags.stroke?.gesture is some(:pressing(_, _, _)) }

// 4. It may rest.

// A context menu swallows a button's release, so a mouse's stroke ends here. A phone asks for one
// whenever a finger rests, and a second may yet join that, so its stroke isn't saved until it
// lifts.
pub fn menu_on_lane() {
  if drags.stroke?.is_finger == true { drags.stop_stroke() } else { studio.settle() }
}

// A mouse's wire is dropped, or the lanes would be stuck in its room.
pub fn menu_on_sockets() {
  if drags.pull?.is_finger == false { drags.set_pull(none) }
}

// 5. The browser may take it over. A lane and a socket then cancel their own drags.

fn hand_over() {
  @was_taken_over = true
  @is_stray = false
}

pub fn cancel_slide(label: Str, event: PointerEvent) {
  if event.touch { @deserted_sliders.add(label) } else { leave_slider(label) }
  studio.show_settled()
}

// The page also scrolls when an edit resizes it, and that mustn't cost the next tap.
task follow_scrolling {
  run while @was_taken_over

  window.on_scroll(_ => await_stillness(), capture: true)

  // A zoomed page can move in the window without scrolling.
  if window.visual_viewport is some(viewport) { viewport.on_scroll(_ => await_stillness()) }
}

action await_stillness() {
  restart if running

  await sleep(pause)
}

// 6. It lifts. A lane, a socket and a slider then finish their own changes.

fn lift() {
  if not @is_stray { await_second_half() }
  @is_stray = false
}

// The wait begins at a frame, so that a song that's slow to open doesn't use it up.
action await_second_half() {
  restart if running

  _ = await Window.next_frame()
  await sleep(pause)
}

pub fn leave_slider(label: Str) { @deserted_sliders.swap_remove(label) }

// The window doesn't hear a finger lift if the element that it landed on has gone.
task follow_pinch {
  run while @is_pinching
  restart on @pinched

  for element in @pinched {
    element.on_touchend(event => lift_from_pinch(event))
    element.on_touchcancel(event => lift_from_pinch(event))
  }
}

fn lift_from_pinch(event: TouchEvent) {
  if not event.touches.is_empty() { return }
  @pinched = []
  studio.thaw()
}

// 7. Its click comes.

// A click that has no count comes from a key, or from a drop-down's list.
fn click(event: browser.PointerEvent) {
  if event.detail == 0 { pick(event) } else if @swallows_click { swallow(event) }
  @swallows_click = false
}

// A drop-down's list is the browser's own, so the page isn't told when or where it's pressed.
fn pick(event: browser.Event) {
  list = event.target?.as<HTMLSelectElement>() else return
  if edit @last is some(press) and list.contains(press.down.target?.as<Element>()) {
    press.has_picked = true
    await_second_half()
  }
}
