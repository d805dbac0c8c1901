import ../dashboard
import ../findings/fragments { Piece, Tally, combine, tally_days }
import ../rules/limits { hour }
import ./format { length_text, percent }
import ./track { DayColumns, Placed, Scale }

const broken_pieces: List<Piece> = [:scrap, :nap, :short_sleep]
const cut_off_tip = "These rests began before the voyage or ended after it."

pub view FragmentChart() {
  live tallies = tally_days(dashboard.shown_crew, dashboard.calendar)
  live overall = combine(dashboard.shown_days.map(day => @tallies[day]))
  live top_hours =
    (@tallies.map(tally => tally.average(Piece.all)).max() else 0).ceil_div(4 * hour) * 4

  <section class="panel" id="fragments">
    <header>
      <h2>"How rest was broken up"</h2>
      <p>
        "An average day had {length_text(@overall.average(Piece.all))} of rest, and "
        "{length_text(@overall.average(broken_pieces))} of it came in pieces under 6 hours."
      </p>
    </header>
    <div class="chart">
      <div class="chart-row">
        <div class="axis">
          <span class="axis-title">"Rest per person"</span>
          <Scale top={@top_hours} step={4} unit=" h"/>
        </div>
        <div class="plot">
          <DayColumns/>
          for day in dashboard.shown_days {
            <DayBar day={day} tally={@tallies[day]} top={@top_hours * hour}/>
          }
        </div>
      </div>
    </div>
    <ul class="key">
      for piece in Piece.all if piece != :cut_off or @overall.average([piece]) > 0 {
        <li
          class="piece-{piece.name}"
          tabindex={if piece == :cut_off { some(0) } else { none }}
          data-tip={if piece == :cut_off { some(cut_off_tip) } else { none }}
        >
          <span class="swatch"></span>
          {piece.title}" "
          <strong>{length_text(@overall.average([piece]))}</strong>
        </li>
      }
    </ul>
  </section>
}

view DayBar(day: Int, tally: Tally, top: Int) {
  live words = "Day {day + 1}, {dashboard.cruise.itinerary.plans[day].place}: {amounts_text(tally)}"

  <Placed
    span={dashboard.calendar.days[day].span}
    range={dashboard.whole_voyage}
    class="day-bar"
    role="img"
    tabindex="0"
    aria-label={@words}
    data-tip={@words}
  >
    for piece in Piece.all {
      <div class="piece-{piece.name}" style.height="{percent(tally.average([piece]), top)}%"></div>
    }
    <span class="day-label">"{day + 1}"</span>
  </Placed>
}

fn amounts_text(tally: Tally) -> Text {
  (all, broken) = (tally.average(Piece.all), tally.average(broken_pieces))
  "{length_text(all)} of rest, with {length_text(broken)} in pieces under 6 hours"
}
