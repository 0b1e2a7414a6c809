// One drummer's corridor: the carpet, the doors, and the swell of charge between them.
import ./bar { Walk }
import ./cursor { StepInLane }
import ./drags
import ./furnishings { Carpet, Corridor, Door, Doorknob, Grounding, Limit, Transfers }
import ./gesture { Gesture, Point }
import ./layout { Layout, gap_at, hand_y, knob_radius, knob_y, lane_height, pile_y }
import ./presses
import ./room { Drum, steps_per_bar }
import ./scene
import ./shapes
import ./studio

pub view Lane(drum: Drum, walk: Walk, layout: Layout) {
  var pointer: Point? = none

  // What a press would do where the pointer is.
  live aim = if @pointer is some(pointer) {
    Gesture.at(scene.room, drum, layout, pointer)
  } else {
    none
  }

  fn follow(event: PointerEvent) {
    @pointer = Point.of(event, layout.width())
    if drags.stroke is some(stroke) {
      cursor.select(stroke.drum, stroke.gesture.step())
    } else {
      cursor.hover(@aim.map(gesture => StepInLane { drum, step: gesture.step() }))
    }
  }

  <svg
    id="lane-{drum.name}"
    class="lane"
    viewBox="0 0 {layout.width()} {lane_height}"
    role="application"
    tabindex="0"
    aria-label="{drum.label} lane"
    class.over-knob={@aim is some(:pressing(_, _, _))}
    on.focus={cursor.enter(drum)}
    on.keydown={cursor.press_key(drum, event)}
    on.pointerdown={
      if presses.may_stroke(event) { drags.begin_stroke(event, scene.letter, drum, layout) }
      follow(event)
    }
    on.pointermove={
      drags.move_stroke(event, layout)
      follow(event)
    }
    on.touchstart={if presses.holds_page_still() { event.prevent_default() }}
    on.contextmenu={presses.menu_on_lane()}
    on.pointercancel={drags.cancel_stroke(event)}
    on.pointerup={drags.finish_stroke(event)}
    on.pointerleave={
      @pointer = none
      cursor.hover(none)
    }
  >
    <Picture drum={drum} walk={walk} layout={layout}/>
    <Hints drum={drum} x={layout.width() / 2.0}/>
    if cursor.selected is some(at) and at.drum == drum {
      <rect
        class="cursor"
        x={layout.left(at.step)}
        y="1"
        width={layout.step_width}
        height={lane_height - 2.0}
        rx="4"
      />
    }
    if @pointer is some(pointer)
        and @aim is some(aim)
        and drags.stroke is none
        and not presses.is_pinching {
      <Ghost layout={layout} aim={aim} y={pointer.y}/>
    }
  </svg>
}

view Picture(drum: Drum, walk: Walk, layout: Layout) {
  live swell = shapes.swell(layout, walk)

  <Corridor layout={layout}/>
  for step in 0..steps_per_bar {
    if scene.room.tile(drum, step).knob is not none { <Door layout={layout} step={step}/> }
  }
  <path class="swell-fill" d="{@swell} V{hand_y} H0 Z"/>
  <path class="swell" d={@swell}/>
  <Limit layout={layout}/>
  for step, account in walk.steps key step {
    tile = scene.room.tile(drum, step)
    <Carpet layout={layout} step={step} pile={tile.pile}/>
    if tile.knob is some(knob) {
      <Doorknob
        x={layout.center(step)}
        step={step}
        knob={knob}
        fires={account.sparked > 0}
        is_locked={knob.is_locked(scene.phase)}
        is_idle={scene.idle_knobs[Int(drum)][step]}
      />
    }
    <Transfers x={layout.center(step) + layout.step_width / 3.0} account={account}/>
  }
  if studio.route.is_grounded(scene.bar) {
    <Grounding x={layout.width() - layout.landing / 2.0} amount={walk.total.grounded}/>
  }
  <text class="carried" x={layout.landing / 2.0} y={lane_height - 6.0}>
    "in {walk.total.carried_in}"
  </text>
  <text class="carried" x={layout.width() - layout.landing / 2.0} y={lane_height - 6.0}>
    "out {walk.total.stored}"
  </text>
}

// Says what a lane still lacks.
view Hints(drum: Drum, x: F64) {
  live tiles = scene.room.lanes[Int(drum)]

  if @tiles.all(tile => tile.knob is none) {
    <text class="hint" x={x} y={hand_y / 2.0}>"Click up here to hang a doorknob"</text>
  }
  if @tiles.all(tile => tile.pile == 0) {
    <text class="hint" x={x} y={pile_y(4)}>"Drag along here to paint carpet"</text>
  }
}

// An outline of what a press would put here.
view Ghost(layout: Layout, aim: Gesture, y: F64) {
  <g class="outline">
    match aim {
      :painting(step, pile) => <path d="M{layout.left(step)} {pile_y(pile)} h{layout.step_width}"/>
      :pressing(step, _, offset) => <circle
        cx={layout.center(step)}
        cy={y + offset}
        r={knob_radius + 3.0}
      />
      :picking(step, _, offset) | :dragging(step, offset) => {
        gap = gap_at(y + offset)
        <circle cx={layout.center(step)} cy={knob_y(gap)} r={knob_radius}/>
        <text x={layout.center(step) - 18.0} y={knob_y(gap)}>"{gap}"</text>
      }
    }
  </g>
}
