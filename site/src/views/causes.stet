// The two rankings. Pressing a row picks out its share of the timeline.
import ../dashboard
import ../findings/rankings { EventCost, Spotlight, rank_events, rank_jobs, recurring_jobs }
import ../ship/crew { DutyKind }
import ../ship/itinerary { Event }
import ./bar_button { BarButton }
import ./format { balance_text, total_text }
import ./voyage_strip { EventIcon }

const usual_job_rows = 8

fn pick_out(spotlight: Spotlight) {
  dashboard.toggle_spotlight(spotlight)

  // A drill's times are a long way back from its row by Tab.
  if dashboard.spotlight is some(:event(:drill(_))) { Window.focus("drill-times-title") }
  Window.scroll_into_view("headcount")
}

pub view EventRanking() {
  live ranked = rank_events(dashboard.cruise.itinerary.events(), dashboard.shown_incidents)
  live most = @ranked.first()?.minutes else 0

  <section class="panel" id="event-ranking">
    <header>
      <h2>"What eroded rest"</h2>
      <p>"Time spent short that would go without each one. Two may share the same hours."</p>
    </header>
    <EventList
      title="Port calls"
      costs={@ranked.filter(cost => cost.event is :port_call(_))}
      most={@most}
      usual_rows={4}
    />
    <EventList
      title="Drills"
      costs={@ranked.filter(cost => cost.event is :drill(_))}
      most={@most}
      usual_rows={2}
    />
    <EventList
      title="Clock changes"
      costs={@ranked.filter(cost => cost.event is :clock_change(_))}
      most={@most}
      usual_rows={2}
    />
  </section>
}

view EventList(title: Str, costs: [EventCost], most: Int, usual_rows: Int) {
  var shows_all = false
  live itinerary = dashboard.cruise.itinerary

  <div class="subheading">
    <h3>{title}</h3>
    if costs.size > usual_rows {
      <MoreButton title={title} count={costs.size} shows_all={edit @shows_all}/>
    }
  </div>
  for index, cost in costs if @shows_all or index < usual_rows {
    <BarButton
      class="tone-plain"
      title={@itinerary.title_of(cost.event)}
      detail={@itinerary.detail_of(cost.event)}
      remark={balance_remark(cost.event)}
      figure={total_text(cost.minutes)}
      amount={cost.minutes}
      most={most}
      is_pressed={dashboard.spotlight == Spotlight.event(cost.event)}
      on.click={pick_out(:event(cost.event))}
    >
      <EventIcon happening={cost.event}/>
    </BarButton>
  }
  if costs.is_empty() { <p class="nothing">"None added to these shortfalls."</p> }
}

// A clock change can cost a few people some rest and still be worth keeping.
fn balance_remark(event: Event) -> Text {
  :clock_change(day) = event else return ""
  balance = dashboard.balance_on(day)
  if balance < 0 { balance_text(balance) } else { "" }
}

pub view JobRanking() {
  var shows_all = false

  // The plan is left out, since a piece that's cut after midnight isn't a duty on another day.
  live recurring = recurring_jobs(dashboard.original.crew)
  live ranked = rank_jobs(@recurring, dashboard.shown_incidents, dashboard.hidden_kinds)

  <section class="panel" id="job-ranking">
    <header>
      <h2>"Recurring duties"</h2>
      <p>"How many shortfalls had each one in a window that fell short."</p>
    </header>
    <KindFilter/>
    for index, row in @ranked if @shows_all or index < usual_job_rows {
      <BarButton
        class="kind-{row.job.kind.name}"
        title={row.job.title}
        figure="{row.incidents}"
        amount={row.incidents}
        most={@ranked[0].incidents}
        is_pressed={dashboard.spotlight == Spotlight.job(row.job)}
        on.click={pick_out(:job(row.job))}
      >
        <span class="rank">"{index + 1}"</span>
      </BarButton>
    }
    if @ranked.is_empty() {
      <p class="nothing">"No recurring duty of these kinds is in a shortfall."</p>
    }
    if @ranked.size > usual_job_rows {
      <MoreButton title="Duties" count={@ranked.size} shows_all={edit @shows_all}/>
    }
  </section>
}

view KindFilter() {
  <div class="kinds" role="group" aria-label="Kinds of duty to list">
    for kind in DutyKind.all {
      <button
        class="plain kind-{kind.name}"
        aria-pressed={not dashboard.hidden_kinds.has(kind)}
        on.click={dashboard.toggle_duty_kind(kind)}
      >
        <span class="swatch"></span>{kind.title}
      </button>
    }
  </div>
  if not dashboard.hidden_kinds.is_empty() {
    <p class="reminder" role="status">
      "Hidden duties still count as work, so nobody's rest has changed."
    </p>
  }
}

view MoreButton(title: Str, count: Int, edit shows_all: Bool) {
  live words = if @shows_all { "Show fewer" } else { "Show all {count}" }

  <button
    class="link more"
    aria-label="{@words} {title.lower_ascii()}"
    on.click={@shows_all = not @shows_all}
  >
    {@words}
  </button>
}
