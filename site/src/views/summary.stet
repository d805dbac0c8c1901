import ../dashboard
import ../findings/totals { Totals, totals_for, totals_of, worst_missed }
import ./format { total_text }

pub view Summary() {
  live totals = totals_of(dashboard.shown_incidents)
  live unplanned: Totals? = if dashboard.changes.is_empty() {
    none
  } else {
    totals_for(dashboard.original, dashboard.chosen, dashboard.limits)
  }

  <dl class="figures">
    <Figure
      title="Shortfalls"
      figure="{@totals.incidents}"
      unplanned={@unplanned.map(it => "{it.incidents}")}
    >
      "counted once"
    </Figure>
    <Figure
      title="People affected"
      figure="{@totals.people}"
      unplanned={@unplanned.map(it => "{it.people}")}
    >
      "of {dashboard.shown_crew.size}"
    </Figure>
    <Figure
      title="Time spent short"
      figure={total_text(@totals.minutes)}
      unplanned={@unplanned.map(it => total_text(it.minutes))}
    >
      "summed over people"
    </Figure>
    <Figure
      title="Missed by daily totals"
      figure="{@totals.missed_by_daily_totals}"
      unplanned={@unplanned.map(it => "{it.missed_by_daily_totals}")}
      is_stressed={@totals.missed_by_daily_totals > 0}
    >
      if worst_missed(dashboard.shown_incidents, dashboard.limits) is some(incident) {
        <button class="link" on.click={dashboard.open_incident(incident.id())}>
          "See the worst one"
        </button>
      } else {
        "of these shortfalls"
      }
    </Figure>
  </dl>
}

view Figure(
  title: Str,
  figure: Str,
  unplanned: Text?,
  is_stressed: Bool = false,
  children: view(),
) {
  <div class="panel" class.stressed={is_stressed}>
    <dt>{title}</dt>
    <dd class="figure">{figure}</dd>
    <dd class="note">children()</dd>
    if unplanned is some(before) {
      <dd class="unplanned"><strong>{before}</strong>" without the plan"</dd>
    }
  </div>
}
