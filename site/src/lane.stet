// One drummer's corridor: the carpet, the doors, and the swell of charge between them.
import ./bar { Walk }
import ./charge { Account }
import ./cursor { Spot }
import ./gesture { Gesture, Point }
import ./groove { Drum, Gap, Pile, steps_per_bar }
import ./layout {
  Layout, charge_y, floor_y, hand_y, knob_radius, knob_y, lane_height, gap_at, pile_y,
}
import ./shapes
import ./studio

pub view Lane(drum: Drum, walk: Walk, layout: Layout) {
  var pointer: Point? = none
  live swell = shapes.swell(layout, walk)

  // What a press would do where the pointer is.
  live aim = if @pointer is some(pointer) {
    Gesture.at(studio.groove, drum, layout, pointer)
  } else {
    none
  }

  fn locate(event: PointerEvent) -> Point { Point.of(event, layout.width()) }

  fn follow(event: PointerEvent) {
    @pointer = locate(event)
    if studio.stroke is some(stroke) {
      cursor.select(stroke.drum, stroke.gesture.step())
    } else {
      cursor.hover(@aim.map(gesture => Spot { drum, step: gesture.step() }))
    }
  }

  <svg
    id="lane-{drum.name}"
    class="lane"
    viewBox="0 0 {layout.width()} {lane_height}"
    role="application"
    tabindex="0"
    aria-label="{drum.label} lane"
    class.over-knob={@aim is some(:pressing(_, _, _))}
    on.focus={cursor.enter(drum)}
    on.keydown={cursor.press_key(drum, event)}
    on.pointerdown={
      if event.button == 0 and not event.ctrl {
        studio.press(event.id, drum, layout, locate(event))
      }
      follow(event)
    }
    on.pointermove={
      studio.drag(event.id, layout, locate(event))
      follow(event)
    }
    // A finger that sets off up or down scrolls the page, unless it's on a knob.
    on.touchstart={
      if studio.stroke?.gesture is some(:pressing(_, _, _)) { event.prevent_default() }
    }
    on.pointerup={studio.release(event.id)}
    on.contextmenu={studio.settle()}
    on.pointercancel={studio.cancel(event.id)}
    on.pointerleave={
      @pointer = none
      cursor.hover(none)
    }
  >
    <Corridor layout={layout}/>
    for step in 0..steps_per_bar {
      if studio.groove.tile(drum, step).gap is not none { <Door layout={layout} step={step}/> }
    }
    <path class="swell-fill" d="{@swell} V{hand_y} H0 Z"/>
    <path class="swell" d={@swell}/>
    for step, account in walk.steps key step {
      tile = studio.groove.tile(drum, step)
      <Carpet layout={layout} step={step} pile={tile.pile}/>
      if tile.gap is some(gap) {
        <Knob x={layout.center(step)} step={step} gap={gap} fires={account.sparked > 0}/>
      }
      <Transfers x={layout.center(step) + layout.step_width / 3.0} account={account}/>
    }
    <text class="carried" x={layout.landing / 2.0} y={lane_height - 6.0}>
      "in {walk.total.carried_in}"
    </text>
    <text class="carried" x={layout.width() - layout.landing / 2.0} y={lane_height - 6.0}>
      "out {walk.total.stored}"
    </text>
    if cursor.selected is some(spot) and spot.drum == drum {
      <rect
        class="cursor"
        x={layout.left(spot.step)}
        y="1"
        width={layout.step_width}
        height={lane_height - 2.0}
        rx="4"
      />
    }
    if @pointer is some(pointer) and @aim is some(aim) and studio.stroke is none {
      <Ghost layout={layout} aim={aim} y={pointer.y}/>
    }
  </svg>
}

// An outline of what a press would put here.
view Ghost(layout: Layout, aim: Gesture, y: F64) {
  <g class="outline">
    match aim {
      :painting(step, pile) => <path d="M{layout.left(step)} {pile_y(pile)} h{layout.step_width}"/>
      :pressing(step, _, offset) => <circle
        cx={layout.center(step)}
        cy={y + offset}
        r={knob_radius + 3.0}
      />
      :dragging(step, _) => {
        <circle cx={layout.center(step)} cy={knob_y(gap_at(y))} r={knob_radius}/>
        <text x={layout.center(step) - 18.0} y={knob_y(gap_at(y))}>"{gap_at(y)}"</text>
      }
    }
  </g>
}

view Corridor(layout: Layout) {
  <rect class="wall" width={layout.width()} height={lane_height}/>
  for step in 0..steps_per_bar by 8 {
    <rect class="beat" x={layout.left(step)} width={layout.step_width * 4.0} height={floor_y}/>
  }
  <rect class="wainscot" y={hand_y} width={layout.width()} height={floor_y - hand_y}/>
  for step in 0..=steps_per_bar {
    <path class="seam" d="M{layout.left(step)} 0 V{floor_y}"/>
  }
  <rect class="floor" y={floor_y} width={layout.width()} height={lane_height - floor_y}/>
}

view Door(layout: Layout, step: Int) {
  live width = layout.step_width * 0.72
  live left = layout.center(step) - @width / 2.0

  <rect class="door" x={@left} y="4" width={@width} height={floor_y - 4.0} rx="3"/>
  <rect class="panel" x={@left + @width * 0.16} y="11" width={@width * 0.68} height="60" rx="2"/>
  <rect class="panel" x={@left + @width * 0.16} y="84" width={@width * 0.68} height="23" rx="2"/>
}

view Carpet(layout: Layout, step: Int, pile: Pile) {
  if pile > 0 {
    for layer in 0..3 {
      <path class="strands layer-{layer}" d={shapes.strands(layout, step, pile, layer)}/>
    }
  }
  <text class="pile" class.bare={pile == 0} x={layout.center(step)} y={lane_height - 5.5}>
    "{pile}"
  </text>
}

view Knob(x: F64, step: Int, gap: Gap, fires: Bool) {
  <g class="knob" class.fires={fires}>
    <path d={if fires { shapes.bolt(x, gap, step) } else { "M{x} {hand_y} V{charge_y(gap)}" }}/>
    <circle cx={x} cy={knob_y(gap)} r={knob_radius}/>
    <text x={x} y={knob_y(gap)}>"{gap}"</text>
  </g>
}

// Marks the charge that arrives by wire on a step, and the charge that's drained.
view Transfers(x: F64, account: Account) {
  if account.wired_in > 0 {
    <text class="transfer charges" x={x} y={hand_y - 18.0}>"+{account.wired_in}"</text>
  }
  if account.drained > 0 {
    <text class="transfer drains" x={x} y={hand_y - 7.0}>"−{account.drained}"</text>
  }
}

// The shine on a doorknob that fires, which all the lanes share.
pub view Brass() {
  <svg class="sr-only" aria-hidden="true">
    <radialGradient id="brass" cx="0.35" cy="0.3" r="0.8">
      <stop offset="0" stop-color="#fff6cf"/>
      <stop offset="0.45" stop-color="#ffcf5a"/>
      <stop offset="1" stop-color="#c08420"/>
    </radialGradient>
  </svg>
}
