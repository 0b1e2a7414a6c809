// The things that a lane's picture is made of.
import ./charge { Account, capacity }
import ./layout {
  Layout, charge_y, floor_y, hand_y, knob_radius, knob_y, lane_height, tag_depth, tag_width,
}
import ./room { Knob, Pile, steps_per_bar }
import ./shapes

pub view Corridor(layout: Layout) {
  <rect class="wall" width={layout.width()} height={lane_height}/>
  for step in 0..steps_per_bar by 8 {
    <rect class="beat" x={layout.left(step)} width={layout.step_width * 4.0} height={floor_y}/>
  }
  <rect class="wainscot" y={hand_y} width={layout.width()} height={floor_y - hand_y}/>
  for step in 0..=steps_per_bar {
    <path class="seam" d="M{layout.left(step)} 0 V{floor_y}"/>
  }
  <rect class="floor" y={floor_y} width={layout.width()} height={lane_height - floor_y}/>
}

// The most that a drummer can carry on to the next step.
pub view Limit(layout: Layout) {
  <g class="limit">
    <path d="M{layout.landing} {charge_y(capacity)} H{layout.width()}"/>
    <text x={layout.landing / 2.0} y={charge_y(capacity)}>"max {capacity}"</text>
  </g>
}

pub view Door(layout: Layout, step: Int) {
  live width = layout.step_width * 0.72
  live left = layout.center(step) - @width / 2.0

  <rect class="door" x={@left} y="4" width={@width} height={floor_y - 4.0} rx="3"/>
  <rect class="panel" x={@left + @width * 0.16} y="11" width={@width * 0.68} height="60" rx="2"/>
  <rect class="panel" x={@left + @width * 0.16} y="84" width={@width * 0.68} height="23" rx="2"/>
}

pub view Carpet(layout: Layout, step: Int, pile: Pile) {
  if pile > 0 {
    for layer in 0..3 {
      <path class="strands layer-{layer}" d={shapes.strands(layout, step, pile, layer)}/>
    }
  }
  <text class="pile" class.bare={pile == 0} x={layout.center(step)} y={lane_height - 5.5}>
    "{pile}"
  </text>
}

// An idle knob fires in none of the preview's bars. One that fires past them isn't marked just
// then.
pub view Doorknob(x: F64, step: Int, knob: Knob, fires: Bool, is_locked: Bool, is_idle: Bool) {
  live y = knob_y(knob.gap)
  live underside = charge_y(knob.gap)
  live has_tag = knob.turn != :every_bar

  <g class="knob" class.fires={fires} class.locked={is_locked} class.idle={is_idle and not fires}>
    if is_locked {
      <path class="shackle" d="M{x - 4.5} {@y - 3.0} v-2 a4.5 4.5 0 0 1 9 0 v2"/>
      <rect x={x - knob_radius} y={@y - 3.0} width={2.0 * knob_radius} height="12" rx="2"/>
    } else {
      <path d={if fires { shapes.bolt(x, knob.gap, step) } else { "M{x} {hand_y} V{@underside}" }}/>
      <circle cx={x} cy={@y} r={knob_radius}/>
    }
    <text x={x} y={if is_locked { @y + 3.0 } else { @y }}>
      "{knob.gap}"
    </text>
    if is_idle and not fires {
      <path
        class="cross"
        d="M{x - 4.0} {@underside + 2.0 + (if @has_tag { tag_depth } else { 0.0 })} l8 8 m0 -8 l-8 8"
      />
    }
  </g>
  if @has_tag {
    <g class="turn" class.locked={is_locked}>
      <rect
        x={x - tag_width / 2.0}
        y={@underside + 1.5}
        width={tag_width}
        height={tag_depth - 1.5}
        rx="3"
      />
      <text x={x} y={@underside + 6.5}>{knob.turn.tag}</text>
    </g>
  }
}

// Marks the charge that comes or goes by wire on a step, and what spills over the limit.
pub view Transfers(x: F64, account: Account) {
  if account.wired_in > 0 {
    <text class="transfer charges" x={x} y={hand_y - 18.0}>"+{account.wired_in}"</text>
  }
  if account.drained_by_wire() > 0 {
    <text class="transfer drains" x={x} y={hand_y - 7.0}>"−{account.drained_by_wire()}"</text>
  }
  if account.overflowed > 0 {
    <text class="transfer overflow" x={x} y={charge_y(capacity)}>"▲{account.overflowed}"</text>
  }
}

// Stands on the last landing of a grounded bar, even if there's nothing to drain.
pub view Grounding(x: F64, amount: Int) {
  if amount > 0 {
    <text class="transfer grounding" x={x} y={hand_y + 9.0}>"−{amount}"</text>
  }
  <Earth x={x} y={hand_y + 22.0}/>
}

// The sign for grounding, which is 10 units across.
pub view Earth(x: F64, y: F64) {
  <path class="earth" d="M{x} {y - 5.0} v4 m-5 0 h10 m-8 3 h6 m-4 3 h2"/>
}

pub view EarthIcon() {
  <svg class="earth-icon" viewBox="-6 -6 12 12" aria-hidden="true"><Earth x={0.0} y={0.0}/></svg>
}

// The shine on a doorknob that fires, which all the lanes share.
pub view Brass() {
  <svg class="sr-only" aria-hidden="true">
    <radialGradient id="brass" cx="0.35" cy="0.3" r="0.8">
      <stop offset="0" stop-color="#fff6cf"/>
      <stop offset="0.45" stop-color="#ffcf5a"/>
      <stop offset="1" stop-color="#c08420"/>
    </radialGradient>
  </svg>
}
