// How many people are short of rest at each minute of the voyage.
import ../dashboard
import ../findings/headcount { Step, layers, peak, steps_of }
import ../rules/limits { Rule }
import ./format { across, tone_of }
import ./track { DayColumns, Scale }

// Nothing is judged until a whole window is on record, so the chart would look good before then.
table Period | rule: Rule {
  day        | :daily
  week       | :weekly
}

pub view HeadcountChart() {
  live spans = dashboard.shown_incidents.map(incident => incident.span)
  live stack = layers(dashboard.shown_incidents, dashboard.chosen.group.subgroups())
  live most = peak(@spans)
  live step = max(1, @most.ceil_div(4))
  live top = max(1, @most.ceil_div(@step)) * @step

  <div class="chart-row">
    <div class="axis">
      <span class="axis-title">"People short"</span><Scale top={@top} step={@step}/>
    </div>
    <div class="plot" id="headcount" class.dimmed={dashboard.spotlight is not none}>
      <DayColumns/>
      <svg
        viewBox="0 0 {dashboard.whole_voyage.to} {@top}"
        preserveAspectRatio="none"
        role="img"
        aria-label="People short of rest over the voyage, at most {@most} at once"
      >
        for layer in reverse @stack {
          <path class="layer {tone_of(layer.group)}" d={outline(layer.steps, @top)}/>
        }
        if dashboard.spotlight is some(spotlight) {
          lit = dashboard.shown_incidents.flat_map(incident => spotlight.parts_of(incident))
          <path class="lit" d={outline(steps_of(lit), @top)}/>
        }
      </svg>
      for period in Period.all {
        <div
          class="first-check {period.name}"
          style.left="{across(period.rule.window, dashboard.whole_voyage)}%"
        ></div>
      }
    </div>
  </div>
  <div class="chart-row">
    <span></span>
    <div>
      for period in Period.all { <Unjudged period={period}/> }
    </div>
  </div>
}

// A band from the voyage's start to the end of its first day or week, and what it means.
view Unjudged(period: Period) {
  live end = period.rule.window

  <p class="unjudged {period.name}">
    <span class="band" style.width="{across(@end, dashboard.whole_voyage)}%"></span>
    <span class="words">
      "No {period.name} is judged before {dashboard.calendar.moment_text(@end)}"
    </span>
  </p>
}

// Returns a path round the area under the headcount, in minutes across and people down from `top`.
fn outline(steps: [Step], top: Int) -> Text {
  moves = steps.map(step => " H{step.minute} V{top - step.count}")
  "M0 {top}{moves.join("")} Z"
}
