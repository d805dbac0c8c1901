// How many people are short of rest at each minute of the voyage.
import ../dashboard
import ../findings/headcount { Step, layers, peak, steps_of }
import ./format { tone_of }
import ./track { DayColumns, Scale }

pub view HeadcountChart() {
  live spans = dashboard.shown_incidents.map(incident => incident.span)
  live stack = layers(dashboard.shown_incidents, dashboard.chosen.group.parts())
  live most = peak(@spans)
  live step = max(1, @most.ceil_div(4))
  live top = max(1, @most.ceil_div(@step)) * @step

  <div class="chart-row">
    <div class="axis">
      <span class="axis-title">"People short"</span><Scale top={@top} step={@step}/>
    </div>
    <div class="plot" id="headcount" class.dimmed={dashboard.spotlight is not none}>
      <DayColumns/>
      <svg
        viewBox="0 0 {dashboard.whole_voyage.to} {@top}"
        preserveAspectRatio="none"
        role="img"
        aria-label="People short of rest over the voyage, at most {@most} at once"
      >
        for layer in reverse @stack {
          <path class="layer {tone_of(layer.part)}" d={outline(layer.steps, @top)}/>
        }
        if dashboard.spotlight is some(spotlight) {
          lit = dashboard.shown_incidents.flat_map(incident => spotlight.parts_of(incident))
          <path class="lit" d={outline(steps_of(lit), @top)}/>
        }
      </svg>
    </div>
  </div>
}

// Returns a path round the area under the headcount, in minutes across and people down from `top`.
fn outline(steps: [Step], top: Int) -> Text {
  moves = steps.map(step => " H{step.minute} V{top - step.count}")
  "M0 {top}{moves.join("")} Z"
}
