// Drops the presses that weren't meant for what they land on, before anything else hears of them.
import browser

const pause = 400ms

// How many pixels apart the two halves of a double tap may be.
const reach = 40.0

// The last press that counted, and the dialogs, menus, forms and notice that it might close.
data Press { down: browser.PointerEvent, open: List<Element>, has_picked: Bool = false }

var last: Press? = none

// Whether the press that's under way has been dropped, and whether its click will be.
pub var is_stray = false
var drops_click = false

// Whether the browser took the last press over. The page also scrolls when an edit resizes it, and
// that mustn't cost the next tap.
var is_panning = false

// The wait begins at a frame, so that a song that's slow to open doesn't use it up.
action await_second_half() {
  restart if running

  _ = await Window.next_frame()
  await sleep(pause)
}

action await_stillness() {
  restart if running

  await sleep(pause)
}

fn follows_closing(event: browser.PointerEvent) -> Bool {
  if not await_second_half.running { return false }
  Press { down, open, has_picked } = copy @last else return false
  has_picked
    or (open.any(element => not element.is_connected)
      and (event.client_x - down.client_x).hypot(event.client_y - down.client_y) <= reach)
}

fn drop(event: browser.Event) {
  event.prevent_default()
  event.stop_propagation()
}

fn begin(event: browser.PointerEvent) {
  @is_stray = follows_closing(event) or (await_stillness.running and event.pointer_type != "mouse")
  @drops_click = @is_stray
  if @is_stray {
    drop(event)
    return
  }

  @is_panning = false
  target = event.target?.as<Element>() else return

  // A tap's click goes to whatever is there as it ends, which may be the story that it has opened.
  @drops_click = target.closest(".lane, #patch-bay") is not none
  var open = document.query_selector_all("dialog, [role=menu], form")
  if target.closest(".toast") is some(notice) { open.push(notice) }
  @last = Press { down: event, open }
}

fn lift() {
  if not @is_stray { await_second_half() }
  @is_stray = false
}

fn hand_over() {
  @is_panning = true
  @is_stray = false
}

// A drop-down's list is the browser's own, so the page isn't told when or where it's pressed.
fn pick(event: browser.Event) {
  list = event.target?.as<HTMLSelectElement>() else return
  if edit @last is some(press) and list.contains(press.down.target?.as<Element>()) {
    press.has_picked = true
    await_second_half()
  }
}

// A click that has no count comes from a key, or from a drop-down's list.
fn click(event: browser.PointerEvent) {
  if event.detail == 0 { pick(event) } else if @drops_click { drop(event) }
  @drops_click = false
}

task listen {
  window.on_pointerdown(event => begin(event), capture: true)
  window.on_pointerup(_ => lift(), capture: true)
  window.on_pointercancel(_ => hand_over(), capture: true)
  window.on_click(event => click(event), capture: true)
  window.on_change(event => pick(event), capture: true)
}

task follow_scrolling {
  run while @is_panning

  window.on_scroll(_ => await_stillness(), capture: true)

  // A zoomed page can move in the window without scrolling.
  if window.visual_viewport is some(viewport) { viewport.on_scroll(_ => await_stillness()) }
}
