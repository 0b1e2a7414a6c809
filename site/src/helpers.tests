// Steps and questions that the page tests share. Places in a lane are worked out here by hand.
import test_tabs { BrowserTab, becomes_true, css, open_blank_tab }
import ./gesture { Point }
import ./presets { Preset }
import ./room { Drum, Gap, Room, Step, Turn }
import ./route { RoomLetter, Rooms, Route, Stop }
import ./song { Song }
import ./song_code
import ./speaker { Speaker }

pub const first_kick_piles = "8311234431001234"

// What the page put in two presets' links, before knobs had turns.
pub const old_sock_hop = "v1-100-16-04023212-8830101020304b4030100b001020304k102040602f100005102040607j30101932203520354035203520352033405g47000010102020303g4040505a403a2f102040504b20100e001020303e20100800"
pub const old_big_drop = "v2-124-0-080140241.-8810101010102720201018100010101d001020304a000000001020304a00001433102310231023102310231023103436000000000000000000000010101c000000102029100007000010202810000000.-100000100000100000100000100000102210231023202420353047406a778888221010102510101025101010251010100000000000000000101010101010000000000000000000000000001010101010.-8e1020308e1020308e1020308e000000001030507g000000001030507g0000001034663310306a3310306a3310306a3300000006000000000000000000406a0006001020000000000010203900000000.x.x.x.x.x"

// Reads stops such as "A2 B1!", in which ! is grounding. The rooms are A, B and so on.
pub fn route_of(stops: Str, rooms: [Room]) -> Route {
  var slots: Rooms = [none; 8]
  for at, room in rooms { slots[at] = room }
  list = stops.split(' ').list().map(word => Stop {
    letter: RoomLetter.all[Int(word[0] - 'A')],
    bars: word[1..].replace("!", "").to_int() else panic("a stop needs its bars"),
    is_grounded: word.ends_with("!"),
  })

  Route.of(slots, list) else panic("that isn't a route")
}

// Eight different rooms, each with eight wires, in 16 stops and 64 bars.
pub fn largest_song() -> Song {
  rooms = List.filled_by(8, at => {
    var room = copy Preset.all[at % 4].song().route.room(:a)
    room.set_pile(:kick, 1, at)
    while room.wires.size < 8 { room.connect(Drum.all[at % 4], :bell) }
    room
  })

  route = route_of("H16 A1! B2 C3 D4! E5 F6 G7 A1 B2 C3! D4 E5 F2 G2 H1!", rooms)
  Song { route, tempo: 140, swing: 12 }
}

pub fn link_to(route: Route) -> Text {
  "/#{song_code.encode(Song { route, tempo: 120, swing: 0 })}"
}

// In room A the kick gathers 1 on every step, and in room B it has three knobs of 10.
pub fn save_and_spend(stops: Str) -> Route {
  var saving = Room {}, spending = Room {}
  saving.lay(:kick, "1111111111111111", [])
  spending.lay(:kick, "0000000000000000", [(0, 10), (4, 10), (8, 10)])
  route_of(stops, [saving, spending])
}

pub fn hang(edit room: Room, drum: Drum, step: Step, gap: Gap?, turn: Turn) {
  room.lanes[Int(drum)][step] = room.tile(drum, step).with_gap(gap).with_turn(turn)
}

// The kick has some carpet and a knob on its first step, and all else is bare.
pub fn lone_kick(turn: Turn, pile: Int = 4, gap: Int = 4) -> Room {
  var room = Room {}
  room.set_pile(:kick, 0, pile)
  hang(edit room, :kick, 0, gap, turn)
  room
}

// The kick has pile 3 on step 5, and a knob of gap 8 there for even bars.
pub fn link_with_tag() -> Text {
  var room = Room {}
  room.set_pile(:kick, 4, 3)
  hang(edit room, :kick, 4, 8, :even_bars)
  link_to(route_of("A1", [room]))
}

pub fn lane(name: Str) -> Text { css("#lane-{name}") }

pub fn step_x(step: Int) -> F64 { F64(80 + 56 * step) }

pub fn phone_x(step: Int) -> F64 { 46.5 + 25.0 * F64(step) }

pub fn carpet_y(pile: Int) -> F64 { F64(113 - 4 * pile) }

pub fn gap_y(gap: Int) -> F64 { 70.0 - 2.5 * F64(gap) }

pub fn piles(tab: BrowserTab, name: Str) -> Text { tab.texts(css("#lane-{name} .pile")).join("") }

pub fn knobs(tab: BrowserTab, name: Str) -> Text { tab.texts(css("#lane-{name} .knob")).join(" ") }

// The step's story.
pub fn told(tab: BrowserTab) -> Text { tab.texts(css(".inspector p")).join("") }

pub fn turns(tab: BrowserTab) -> Text { tab.texts(css(".lane .turn")).join(" ") }

// A window, and whether it's pressed by a finger or by a mouse.
pub data Screen { width: Int, height: Int, is_touch: Bool }

pub fn mouse_screen(width: Int, height: Int) -> Screen { Screen { width, height, is_touch: false } }

pub fn touch_screen(width: Int, height: Int) -> Screen { Screen { width, height, is_touch: true } }

pub fn Screen.open(self, address: Str) -> BrowserTab {
  tab = open_blank_tab()
  if @is_touch { tab.add_touch_screen() }
  tab.resize(@width, @height)
  tab.visit(address)
  tab
}

// Presses a place in the window, whatever is there by now.
pub fn Screen.press(self, tab: BrowserTab, point: Point) {
  // All that's behind a dialog is out of a test's reach.
  top = css(["dialog.confirm", "dialog"].first_where(name => tab.count(css(name)) > 0) else "html")
  box = tab.bounding_box(top)
  if @is_touch {
    tab.finger_down(top, point.x - box.x, point.y - box.y)
    tab.finger_up()
  } else {
    tab.point_at(top, point.x - box.x, point.y - box.y)
    tab.pointer_down()
    tab.pointer_up()
  }
}

pub fn middle_of(tab: BrowserTab, target: Str) -> Point {
  box = tab.bounding_box(target)
  Point { x: box.x + box.width / 2.0, y: box.y + box.height / 2.0 }
}

// The figures in the lanes and on the wires.
pub fn music(tab: BrowserTab) -> List<Text> { tab.texts(css(".pile, .knob, .cable")) }

pub fn press_at(tab: BrowserTab, name: Str, step: Int, y: F64) {
  tab.point_at(lane(name), step_x(step), y)
  tab.pointer_down()
}

pub fn click_at(tab: BrowserTab, name: Str, step: Int, y: F64) {
  press_at(tab, name, step, y)
  tab.pointer_up()
}

pub fn choose(tab: BrowserTab, name: Str) {
  tab.click("Grooves")
  tab.click(css("[role=menuitem]", showing: name))
}

// Copies a link, and returns what follows its #.
pub fn copy_code(tab: BrowserTab) -> Text {
  tab.click("Copy a link")
  (tab.copied() else "").cut('#').1 else panic("no link was copied")
}

pub fn download_from(tab: BrowserTab) {
  tab.click("Download as WAV")
  expect becomes_true(1s, () => tab.downloads().size == 1)
}

// A browser in which the page that kept one song has saved Sock hop, at a tempo of 90.
pub fn open_my_song() -> BrowserTab {
  tab = open_blank_tab()
  tab.store(:local, "song", "\"{song_code.encode(Song { ..Preset.sock_hop.song(), tempo: 90 })}\"")
  tab.visit("/")
  tab
}

pub fn pick_stop(tab: BrowserTab, number: Int) {
  tab.click(css(".route li:nth-child({number}) button"))
}

pub fn set_bars(tab: BrowserTab, bars: Int) {
  tab.type("Bars at this stop", bars.with_noun("bar", "bars"))
}

// The route's letters, and the present bar.
pub fn place(tab: BrowserTab) -> Text {
  "{tab.texts(css(".stop b")).join("")}, {tab.texts(css(".counter b")).join("")}"
}

pub fn set_tempo(tab: BrowserTab, tempo: Int) {
  tab.type("Tempo", "{tempo}")
  tab.press("tab")
}

// The open song's name, whether it isn't kept, and its tempo.
pub fn shown(tab: BrowserTab) -> Text {
  "{tab.texts(css(".song-bar p > *")).join(", ")} {tab.value("Tempo")}"
}

// The rows of My songs.
pub fn listed(tab: BrowserTab) -> List<Text> {
  tab.click("My songs")
  rows = tab.texts(css(".song .pick"))
  tab.click("Close")
  rows
}

pub fn pick_song(tab: BrowserTab, name: Str) {
  tab.click("My songs")
  tab.click(css(".song .name", text: name))
}

pub fn delete_song(tab: BrowserTab, name: Str) {
  tab.click("My songs")
  tab.click("Delete {name}")
  tab.click("Delete")
  tab.click("Close")
}

pub fn rename_song(tab: BrowserTab, name: Str, typed: Str) {
  tab.click("My songs")
  tab.click("Rename {name}")
  tab.type("New name", typed)
  tab.press("enter")
  tab.click("Close")
}

// A speaker that only lets its calls be recorded.
pub data Ear {}

pub Ear is Speaker {
  fn wake(self) -> Speaker.wake { :ready }
  fn prepare(self, _drum: Drum, _gap: Gap) {}
  fn play(self, _drum: Drum, _gap: Gap, _at: F64) {}
  fn cancel(self, _drum: Drum, _at: F64) {}
}
