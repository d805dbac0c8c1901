// A window to slide along someone's roster. It starts where the limit was worst broken.
import ../dashboard
import ../findings/roster { days_around }
import ../rules/curves { Point, lowest }
import ../rules/limits { Rule, full_day }
import ../rules/rest { window_ending_with }
import ../rules/shortfalls { Breach, curve_for }
import ../rules/spans { merge }
import ../ship/crew { Person }
import ./format { length_text }
import ./rest_curve { RestCurve }
import ./roster_rows { CalendarRow, DutyKey, DutyRows, HourRow, RestRow }
import ./track { Placed }

pub view SlidingWindow(person: Person, breach: Breach) {
  var window_end = breach.worst.minute + 1
  var is_dragging = false
  live rule = breach.rule
  live range = days_around(breach, dashboard.calendar)
  live work = merge(person.spans(dashboard.calendar))
  live curve = curve_for(@work, @rule, dashboard.calendar.end())
  live reading = lowest(@curve, window_ending_with(@window_end - 1, 1))
    else panic("the window is kept within the voyage")
  live window = window_ending_with(@reading.minute, @rule.window)

  // A window can't reach back before the voyage, where there's no record.
  fn slide_to(end: Int) {
    @window_end = end.clamp(max(@range.from + 1, @rule.window), @range.to)
  }

  // A finger is left to scroll the chart, and can use the slider.
  fn follow(pointer: PointerEvent) {
    if not @is_dragging { return }
    offset = pointer.x / pointer.width * F64(@range.length())
    slide_to(@range.from + offset.to_int_clamped(0, @range.length()))
  }

  <div class="reading">
    <Reading rule={@rule} reading={@reading}/>
    <button
      class="small"
      disabled={@reading == breach.worst}
      on.click={slide_to(breach.worst.minute + 1)}
    >
      "Go to the worst window"
    </button>
  </div>
  <div class="chart">
    <div class="rows" style.min-width="{@range.length() / full_day * 5 + 6}rem">
      // The slider is drawn last, but comes first so that Tab needn't pass every duty to reach it.
      <div class="chart-row slider">
        <label class="row-title" for="window-end">"Slide the window"</label>
        <input
          id="window-end"
          type="range"
          min={@range.from}
          max={@range.to}
          aria-valuetext="ending {dashboard.calendar.moment_text(@window_end)}"
          value={@window_end}
          on.input={slide_to(value)}
        />
      </div>
      <CalendarRow work={@work} range={@range}/>
      <HourRow range={@range}/>
      <div
        class="window-track"
        on.pointerdown={
          @is_dragging = event.button == 0 and not event.touch
          follow(event)
        }
        on.pointermove={follow(event)}
        on.pointerup={@is_dragging = false}
        on.pointercancel={@is_dragging = false}
      >
        <DutyRows person={person} range={@range}/>
        <RestRow work={@work} range={@range}/>
        <RestCurve
          curve={@curve}
          range={@range}
          least={dashboard.limits.least(@rule)}
          reading={@reading}
          title={curve_title(@rule)}
        />
        if @window.part_in(@range) is some(span) {
          <Placed span={span} range={@range} class="window"/>
        }
      </div>
    </div>
  </div>
  <DutyKey person={person} window={@window}/>
}

table curve_title(rule: Rule) -> Str {
  :daily    => "Rest in the last 24 hours"
  :weekly   => "Rest in the last 7 days"
  :unbroken => "Longest rest touching the last 24 hours"
}

view Reading(rule: Rule, reading: Point) {
  live missing = dashboard.limits.least(rule) - reading.rest
  live width = if rule == :weekly { "7 days" } else { "24 hours" }
  live window = "{@width} to {dashboard.calendar.moment_text(reading.minute + 1)}"
  live rest = length_text(reading.rest)

  <p id="reading">
    if rule == :unbroken {
      "The longest rest that touches the {@window} is {@rest}. "
    } else {
      "The {@window} had {@rest} of rest. "
    }
    if @missing > 0 {
      <strong class="danger">"That's {length_text(@missing)} short."</strong>
    } else {
      <strong class="success">"That's enough."</strong>
    }
  </p>
}
