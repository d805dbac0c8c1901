import ../dashboard
import ../findings/fragments { LengthBand, Tally, combine, tally_days }
import ../rules/limits { hour }
import ./format { length_text, percent }
import ./track { DayColumns, Placed, Scale }

const broken_bands: List<LengthBand> = [:scrap, :nap, :short_sleep]
const cut_off_tip = "These rests began before the voyage or ended after it."

pub view FragmentChart() {
  live tallies = tally_days(dashboard.shown_crew, dashboard.calendar)
  live overall = combine(dashboard.shown_days.map(day => @tallies[day]))
  live days_after = dashboard.chosen.days_after(dashboard.cruise.itinerary)
  live after = combine(@days_after.map(day => @tallies[day]))
  live top_hours =
    (@tallies.map(tally => tally.average(LengthBand.all)).max() else 0).ceil_div(4 * hour) * 4

  <section class="panel" id="fragments">
    <header>
      <h2>"How rest was broken up"</h2>
      <p>{average_sentence("An average day", @overall)}</p>
      if not @days_after.is_empty() {
        <p>{average_sentence("An average day after, drawn striped,", @after)}</p>
      }
    </header>
    <div class="chart">
      <div class="chart-row">
        <div class="axis">
          <span class="axis-title">"Rest per person"</span>
          <Scale top={@top_hours} step={4} unit=" h"/>
        </div>
        <div class="plot">
          <DayColumns/>
          for day in (dashboard.shown_days + @days_after).sorted() {
            <DayBar
              day={day}
              is_after={@days_after.has(day)}
              tally={@tallies[day]}
              top={@top_hours * hour}
            />
          }
        </div>
      </div>
    </div>
    <ul class="key">
      for band in LengthBand.all if band != :cut_off or @overall.average([band]) > 0 {
        <li
          class="piece-{band.name}"
          tabindex={if band == :cut_off { some(0) } else { none }}
          data-tip={if band == :cut_off { some(cut_off_tip) } else { none }}
        >
          <span class="swatch"></span>
          {band.title}" "
          <strong>{length_text(@overall.average([band]))}</strong>
        </li>
      }
    </ul>
  </section>
}

view DayBar(day: Int, is_after: Bool, tally: Tally, top: Int) {
  live plans = dashboard.cruise.itinerary.plans
  live follows = if is_after { ", the day after {@plans[day - 1].place}" } else { "" }
  live words = "Day {day + 1}, {@plans[day].place}{@follows}: {amounts_text(tally)}"

  <Placed
    span={dashboard.calendar.days[day].span}
    range={dashboard.whole_voyage}
    class="day-bar"
    class.day-after={is_after}
    role="img"
    tabindex="0"
    aria-label={@words}
    data-tip={@words}
  >
    for band in LengthBand.all {
      <div class="piece-{band.name}" style.height="{percent(tally.average([band]), top)}%"></div>
    }
    if is_after { <span class="after-label">"after"</span> }
    <span class="day-label">"{day + 1}"</span>
  </Placed>
}

fn average_sentence(subject: Str, tally: Tally) -> Text {
  (all, broken) =
    (length_text(tally.average(LengthBand.all)), length_text(tally.average(broken_bands)))
  "{subject} had {all} of rest, and {broken} of it came in pieces under 6 hours."
}

fn amounts_text(tally: Tally) -> Text {
  (all, broken) = (tally.average(LengthBand.all), tally.average(broken_bands))
  "{length_text(all)} of rest, with {length_text(broken)} in pieces under 6 hours"
}
