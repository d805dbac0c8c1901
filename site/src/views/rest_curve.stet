// The rest in the window that ends at each minute of `range`, against the limit.
import ../rules/curves { Leg, Point, below, corners }
import ../rules/limits { hour }
import ../rules/spans { Span }
import ./format { across, length_text, percent }
import ./track { Placed }

pub view RestCurve(curve: [Leg], range: Span, least: Int, reading: Point, title: Str) {
  live points = corners(curve, range)
  live rests = @points.map(point => point.rest) + [least]
  live top = (@rests.max() else least) + hour
  live bottom = (@rests.min() else least) - hour
  live line = @points.map(point => "{point.minute},{@top - point.rest}").join(" ")

  <div class="chart-row">
    <div class="axis">
      <span class="limit-label" style.bottom="{percent(least - @bottom, @top - @bottom)}%">
        "Limit {length_text(least)}"
      </span>
    </div>
    <div class="plot">
      <span class="curve-title">{title}</span>
      for span in below(curve, least).parts_in(range) key span {
        <Placed span={span} range={range} class="short"/>
      }
      <svg
        viewBox="{range.from} 0 {range.length()} {@top - @bottom}"
        preserveAspectRatio="none"
        role="img"
        aria-label="{title}, against the limit"
      >
        <line class="limit" x1={range.from} x2={range.to} y1={@top - least} y2={@top - least}/>
        <polyline class="curve" points={@line}/>
      </svg>
      <span
        class="dot"
        class.under={reading.rest < least}
        style.left="{across(reading.minute + 1, range)}%"
        style.bottom="{percent(reading.rest - @bottom, @top - @bottom)}%"
      ></span>
    </div>
  </div>
}
