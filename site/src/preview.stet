// Shows how many bars pass before the song repeats, and what each of them plays.
import icons { Icon }
import ./bar { Walk }
import ./forecast { horizon }
import ./furnishings { Earth }
import ./player
import ./playhead
import ./room { Drum }
import ./studio

const bars_per_page = 30

live repeat = studio.forecast.repeat()
live bar_count = studio.forecast.bar_count()

live headline = match @repeat {
  some(found) if found.length == 1 => "Repeats every bar"
  some(found) => "Repeats every {found.length} bars"
  none => "No repeat within {horizon} bars"
}

// What has to come round, besides the charge. In a cycle of one bar, every bar is at the same
// place.
live cycles: Text? = match (studio.route.lap() > 1, studio.route.turn_cycle() > 1) {
  (true, true) => "the route and the knobs' turns"
  (true, false) => "the route"
  (false, true) => "the knobs' turns"
  (false, false) => none
}

live same_place = if @cycles is some(cycles) { ", at the same place in {cycles}" } else { "" }
live at_end = if @cycles is some(cycles) { " at the end of {cycles}" } else { "" }

live reason = match @repeat {
  some(found) if found.lead_in == 0 =>
    "Bar {@bar_count} leaves every lane empty{@at_end}, so it goes back to bar 1."
  some(found) => "Bar {@bar_count} leaves every lane the same charge as bar {found.lead_in} did{@same_place}, so it goes back to bar {found.lead_in + 1}."
  none =>
    "Bars may sound alike, but no two of these leave the same charge in every lane{@same_place}."
}

// The short form, which stays beside the Play button.
pub view BarCounter() {
  <div class="counter">
    <button
      class="ghost icon small"
      aria-label="Back to bar 1"
      data-tip="Back to bar 1"
      on.click={player.go_to(0)}
    >
      <Icon name={icons.skip_back}/>
    </button>
    <button class="ghost icon small" aria-label="Previous bar" on.click={player.skip(-1)}>
      <Icon name={icons.chevron_left}/>
    </button>
    <p><b>"Bar {playhead.bar + 1}"</b><span role="status">{@headline}</span></p>
    <button class="ghost icon small" aria-label="Next bar" on.click={player.skip(1)}>
      <Icon name={icons.chevron_right}/>
    </button>
  </div>
}

pub view Preview() {
  live first = min(playhead.bar, @bar_count - 1) / bars_per_page * bars_per_page
  live end = min(@first + bars_per_page, @bar_count)

  <section class="card preview" aria-label="Preview">
    <header>
      <hgroup><h2>{@headline}</h2><p>{@reason}</p></hgroup>
      if @bar_count > bars_per_page {
        <label>
          "Bars {@first + 1} to {@end} of {@bar_count}"
          <input
            type="range"
            aria-label="Go to bar"
            min="1"
            max={@bar_count}
            value={playhead.bar + 1}
            on.input={player.go_to(value - 1)}
          />
        </label>
      }
    </header>
    <div class="bars">
      for bar in @first..@end { <BarCard bar={bar}/> }
    </div>
  </section>
}

view BarCard(bar: Size) {
  live walks = studio.forecast.walks_in(bar)
  live letter = studio.route.letter_in(bar)
  live is_grounded = studio.route.is_grounded(bar)
  live is_lead_in = @repeat is some(found) and bar < found.lead_in

  // The two bars whose leftovers match.
  live is_match = @repeat is some(found) and (bar + 1 == found.lead_in or bar + 1 == @bar_count)

  <button
    class="plain bar"
    class.lead-in={@is_lead_in}
    class.matched={@is_match}
    aria-label="Go to bar {bar + 1}"
    aria-description="Room {@letter.label}{if @is_grounded { ", grounded" } else { "" }}"
    aria-current={bar == playhead.bar}
    on.click={player.go_to(bar)}
  >
    <svg viewBox="0 0 104 72" aria-hidden="true">
      <text class="title" x="5" y="12">
        if @is_lead_in { "{bar + 1} · lead-in" } else { "{bar + 1}" }
      </text>
      <text class="room" x="78" y="12">{@letter.label}</text>
      if @is_grounded {
        <Earth x={93.0} y={8.0}/>
      } else {
        <text class="caption" x="93" y="12">"left"</text>
      }
      <rect x="85" y="16" width="16" height="53" rx="3"/>
      <path class="beats" d="M7 18 v49 M26.2 18 v49 M45.4 18 v49 M64.6 18 v49"/>
      for lane, drum in Drum.all key lane {
        <g class="{drum.name}" transform="translate(0 {23 + 10 * lane})">
          <path class="hits" d={dots(@walks[lane])}/>
          <text class="leftover" x="93" y="3">"{@walks[lane].total.stored}"</text>
        </g>
      }
    </svg>
  </button>
}

fn dots(walk: Walk) -> Text {
  walk.hits().map(step => "M{(7.0 + 4.8 * F64(step)).to_fixed(1)} -1v2").join("")
}
