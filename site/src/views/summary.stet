import ../dashboard
import ../findings/totals { totals_of }
import ./format { total_text }

pub view Summary() {
  live totals = totals_of(dashboard.shown_incidents)

  <dl class="figures">
    <Figure title="Shortfalls" figure="{@totals.incidents}" note="each counted once"/>
    <Figure
      title="People affected"
      figure="{@totals.people}"
      note="of {dashboard.shown_crew.size}"
    />
    <Figure
      title="Time spent short"
      figure={total_text(@totals.minutes)}
      note="added up over people"
    />
    <Figure
      title="Fine by calendar day"
      figure="{@totals.fine_by_calendar}"
      note="daily totals miss these"
      is_stressed={true}
    />
  </dl>
}

view Figure(title: Str, figure: Str, note: Str, is_stressed: Bool = false) {
  <div class="panel" class.stressed={is_stressed}>
    <dt>{title}</dt>
    <dd class="figure">{figure}</dd>
    <dd class="note">{note}</dd>
  </div>
}
