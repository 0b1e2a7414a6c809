// The figure that shuffles along a lane, and its sparks. They move on every frame, so they're in a
// picture of their own, which lies over the lane's.
import math { pi }
import ./bar { Walk }
import ./charge { Charge, capacity }
import ./layout { Layout, hand_y, knob_radius, knob_y, lane_height }
import ./playhead
import ./scene
import ./shapes

// How many steps a spark takes to fade.
const afterglow = 2

pub view Drummer(walk: Walk, charge: Charge, layout: Layout) {
  // The figure lingers at each knob, and then slides to the next.
  live slide = playhead.progress.pow(3.0) * (4.0 - 3.0 * playhead.progress)

  <svg class="drummer" viewBox="0 0 {layout.width()} {lane_height}" aria-hidden="true">
    if scene.step is some(now) {
      <Figure
        x={layout.center(now) + @slide * layout.step_width}
        stride={((F64(now) + @slide) * pi).cos()}
        charge={charge}
        is_zapped={walk.steps[now].sparked > 0}
      />
      for step in max(0, now - afterglow + 1)..=now {
        gap = walk.steps[step].sparked
        age = (F64(now - step) + playhead.progress) / F64(afterglow)
        if gap > 0 { <Spark x={layout.center(step)} gap={gap} age={age}/> }
      }
    } else {
      <Figure x={layout.landing / 2.0 + 20.0} stride={0.6} charge={charge} is_zapped={false}/>
    }
  </svg>
}

// The origin is at the fingertip. `stride` runs from -1 to 1, as one sock passes the other.
view Figure(x: F64, stride: F64, charge: Charge, is_zapped: Bool) {
  live fullness = F64(charge) / F64(capacity)

  <g class="figure" class.zapped={is_zapped} transform="translate({x.to_fixed(1)} {hand_y})">
    <circle class="aura" cx="-22" cy="-13" r={12.0 + 14.0 * @fullness} opacity={@fullness}/>
    <Leg stride={-stride}/>
    <Leg stride={stride}/>
    <path class="sleeve" d="M-26 2 l{-6.0 - 2.0 * stride} 9"/>
    <rect class="sweater" x="-30.5" y="-4" width="15" height="21" rx="6"/>
    <path class="stripes" d="M-30 7 h14 m-14 4 h14"/>
    <path class="sleeve" d="M-20 1 q7 3 13 0.5"/>
    <path class="finger" d="M-5 1 L0 0"/>
    <g transform="translate(-22 -12)">
      <path class="hair" d={hair(@fullness)}/>
      <circle class="face" r="9"/>
      if is_zapped {
        <path class="features" d="M-1 -3 l2 1.5 l-2 1.5 M7 -3 l-2 1.5 l2 1.5"/>
        <circle class="features" cx="3" cy="4" r="1.5"/>
      } else {
        <path class="features" d="M1 -2 v1.5 M5.5 -2 v1.5 M1 3.5 q2.2 2 4.5 0"/>
      }
    </g>
  </g>
}

view Leg(stride: F64) {
  live ankle = -24.0 + 6.0 * stride

  <path class="trousers" d="M-23 15 L{@ankle} 27"/>
  <path class="sock" d="M{@ankle} 27 v4 h5"/>
}

// Hair that lies combed back at first, and stands on end as the charge builds.
fn hair(fullness: F64) -> Text {
  var path = ""
  for strand in 0..9 {
    root = pi * (0.98 + 0.095 * F64(strand))
    lean = root - 1.35 * (1.0 - fullness).pow(2.0)
    length = 5.0 + 11.0 * fullness
    path.add("M{9.0 * root.cos()} {9.0 * root.sin()} l{length * lean.cos()} {length * lean.sin()}")
  }

  path
}

// `age` runs from 0 to 1.
view Spark(x: F64, gap: Int, age: F64) {
  live bolt = shapes.bolt(x, gap, (age * 6.0).to_int_clamped(0, 6))
  live reach = knob_radius + (8.0 + F64(gap)) * age.sqrt()

  <g class="spark" opacity={1.0 - age * age}>
    <circle class="flare" cx={x} cy={knob_y(gap)} r={@reach}/>
    <circle class="rays" cx={x} cy={knob_y(gap)} r={@reach + 3.0} pathLength="120"/>
    <path class="halo" d={@bolt}/>
    <path class="core" d={@bolt}/>
    <circle class="core" cx={x} cy={knob_y(gap)} r={knob_radius}/>
  </g>
}
