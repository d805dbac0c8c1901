// How many people are short of rest at each minute of the voyage.
import ../dashboard
import ../findings/totals { headcount, peak }
import ../rules/spans { Span }
import ./format { tone_of }
import ./track { DayColumns, Scale }

pub view HeadcountChart() {
  live spans = dashboard.shown_incidents.map(incident => incident.span)
  live parts = dashboard.chosen.group.parts()
  live most = peak(@spans)
  live step = max(1, @most.ceil_div(4))
  live top = max(1, @most.ceil_div(@step)) * @step

  <div class="chart-row">
    <div class="axis">
      <span class="axis-title">"People short"</span><Scale top={@top} step={@step}/>
    </div>
    <div class="plot" id="headcount" class.dimmed={dashboard.spotlight is not none}>
      <DayColumns/>
      <svg
        viewBox="0 0 {dashboard.whole_voyage.to} {@top}"
        preserveAspectRatio="none"
        role="img"
        aria-label="People short of rest over the voyage, at most {@most} at once"
      >
        // Each layer takes in those under it, so drawing the tallest first stacks them.
        for index, part in reverse @parts key part {
          stacked = dashboard.shown_incidents.filter(
            incident => @parts[..index + 1].any(under => under.has(incident.role))
          )
          <path
            class="layer {tone_of(part)}"
            d={outline(stacked.map(incident => incident.span), @top)}
          />
        }
        if dashboard.spotlight is some(spotlight) {
          <path
            class="lit"
            d={outline(
              dashboard.shown_incidents.flat_map(incident => spotlight.parts_of(incident)),
              @top,
            )}
          />
        }
      </svg>
    </div>
  </div>
}

// Returns a path round the area under the headcount, in minutes across and people down from `top`.
fn outline(spans: [Span], top: Int) -> Text {
  steps = headcount(spans).map(step => " H{step.minute} V{top - step.count}")
  "M0 {top}{steps.join("")} Z"
}
