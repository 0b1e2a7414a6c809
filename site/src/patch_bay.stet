// The wires as they run between the lanes, and the sockets that a new one is dragged from.
import widgets/toasts
import ./drags { Pull }
import ./gesture { Point }
import ./layout { lane_height }
import ./presses
import ./room { Drum, Wire, lane_count, max_wires }
import ./scene
import ./studio

const width = 150.0
const height: F64 = lane_height * F64(lane_count)
const socket_x = 20.0

// The heights at which wires enter a lane, measured from its socket.
const arrivals = [-22.0, 22.0, -38.0, 38.0, -54.0, 54.0]

fn socket_y(drum: Drum) -> F64 { (F64(Int(drum)) + 0.5) * lane_height }

fn lane_at(point: Point) -> Drum? {
  Drum.all.first_where(drum => (socket_y(drum) - point.y).abs() <= lane_height / 2.0)
}

fn locate(event: PointerEvent) -> Point { Point.of(event, width) }

pub view PatchBay() {
  fn pick_up(point: Point, is_finger: Bool) {
    from = lane_at(point) else return
    drags.set_pull(Pull { is_finger, letter: scene.letter, from, end: point })
  }

  fn plug_in() {
    Pull { letter, from, end, .. } = copy drags.pull else return
    drags.set_pull(none)
    to = lane_at(end) else return
    if from == to {
      toasts.show("Drag from a socket to another lane, to run a wire there.")
    } else if studio.route.room(letter).wires.size == max_wires {
      toasts.show("All {max_wires} wires are in use. Cut one first.")
    } else {
      studio.change_room(letter, room => room.connect(from, to))
    }
  }

  <svg
    id="patch-bay"
    viewBox="0 0 {width} {height}"
    role="img"
    aria-label="Wires between the lanes"
    on.pointerdown={
      if presses.may_pull(event) and not event.target_is_self {
        pick_up(locate(event), event.touch)
      }
    }
    on.pointermove={drags.set_pull(drags.pull.map(pull => Pull { ..pull, end: locate(event) }))}
    on.contextmenu={presses.menu_on_sockets()}
    on.pointercancel={drags.set_pull(none)}
    on.pointerup={plug_in()}
  >
    for index, wire in scene.room.wires key index {
      <Cable wires={scene.room.wires} index={index} wire={wire}/>
    }
    for drum in Drum.all {
      <g
        class="socket {drum.name}"
        class.aimed={drags.pull is some(pull) and lane_at(pull.end) == drum}
        transform="translate({socket_x} {socket_y(drum)})"
        data-tip="Drag to another lane to wire it"
      >
        <circle r="12"/>
        <path d="M-4 -4.5 v3.5 M4 -4.5 v3.5 M0 4.5 v0.5"/>
      </g>
    }
    if drags.pull is some(Pull { from, end, .. }) {
      <path
        class="loose"
        d="M{socket_x} {socket_y(from)} C{width} {socket_y(from)} {width} {end.y} {end.x} {end.y}"
      />
    }
  </svg>
}

view Cable(wires: [Wire], index: Int, wire: Wire) {
  live is_live = scene.step is some(step) and scene.walks[Int(wire.from)].steps[step].sparked > 0

  // Each wire has a track of its own, and its rank among those that end in one lane sets its
  // height.
  live track_x = 40.0 + 108.0 * F64(index + 1) / F64(wires.size + 1)
  live rank = wires[..index].count(other => other.to == wire.to)
  live direction = if Int(wire.to) > Int(wire.from) { 1.0 } else { -1.0 }
  live end_y = socket_y(wire.to) + arrivals[@rank % arrivals.size]
  live label_x = 29.0 + 26.0 * F64(@rank / arrivals.size)
  live bend = 14.0 * @direction

  <g class="cable {wire.effect.name}" class.live={@is_live}>
    <path d="M{socket_x} {socket_y(wire.from)} H{@track_x - 14.0} q14 0 14 {@bend} V{@end_y - @bend} q0 {@bend} -14 {@bend} H4 m6 -5 l-6 5 l6 5"/>
    <rect x={@label_x - 12.0} y={@end_y - 7.5} width="24" height="15" rx="7.5"/>
    <text x={@label_x} y={@end_y}>
      if wire.effect == :charges { "+{wire.amount}" } else { "−{wire.amount}" }
    </text>
  </g>
}
