// The pieces that charts along a line of time are made of.
import ../dashboard
import ../rules/spans { Span }
import ./format { across, percent }

// A box over the part of its parent that `span` takes up, where the whole parent shows `range`.
pub view Placed(span: Span, range: Span, children: view(), ...div) {
  <div
    class="placed"
    style.left="{across(span.from, range)}%"
    style.width="{percent(span.length(), range.length())}%"
    ...
  >
    children()
  </div>
}

// One column for each day, as wide as the day really was, to go behind a chart.
pub view DayColumns() {
  for index, day in dashboard.calendar.days key index {
    kind = dashboard.cruise.itinerary.plans[index].kind
    <Placed
      span={day.span}
      range={dashboard.whole_voyage}
      class="day-column"
      class.in-port={kind != :sea}
      class.chosen={dashboard.chosen.day_kind == kind}
    />
  }
}

// Labels for a chart's left edge, from 0 up to `top`.
pub view Scale(top: Int, step: Int, unit: Str = "") {
  <div class="scale" aria-hidden="true">
    for mark in 0..=top by step {
      <span style.bottom="{percent(mark, top)}%">"{mark}{unit}"</span>
    }
  </div>
}
