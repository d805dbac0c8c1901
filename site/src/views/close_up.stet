// One shortfall, and what lay behind it.
import icons { Icon }
import widgets/dialog
import widgets/tabs
import ../dashboard
import ../findings/incidents { Incident }
import ./format { length_text, span_text }
import ./handovers { Handovers }
import ./sliding_window { SlidingWindow }
import ./voyage_strip { EventIcon }

pub view CloseUp(incident: Incident) {
  live person = dashboard.cruise.crew[incident.person]

  <dialog.Dialog
    class="close-up"
    aria-label="Shortfall for {@person.name}"
    on.close={dashboard.close_incident()}
  >
    <div class="heading">
      <hgroup>
        <h2>
          {@person.name}" "<small>"{@person.role.title}, {@person.role.department.title}"</small>
        </h2>
        <p id="extent">
          "Short of rest for {length_text(incident.span.length())}, "
          "from {span_text(incident.span, dashboard.calendar)}."
        </p>
      </hgroup>
      if incident.is_missed_by_daily_totals {
        <span class="badge danger">"Missed by daily totals"</span>
      }
      <button class="ghost icon" aria-label="Close" on.click={dashboard.close_incident()}>
        <Icon name={icons.x}/>
      </button>
    </div>
    <Breaches incident={incident}/>
    <Handovers incident={incident}/>
    <Causes incident={incident}/>
  </dialog.Dialog>
}

view Breaches(incident: Incident) {
  var chosen = incident.deepest_breach(dashboard.limits)

  <div>
    <tabs.Tabs
      id="breach"
      aria-label="Limits broken"
      items={incident.breaches}
      selected={@chosen}
      on.select={@chosen = value}
    >
      view label(breach) { {breach.rule.title} }
    </tabs.Tabs>
    <tabs.Panel id="breach">
      <SlidingWindow
        person={dashboard.cruise.crew[incident.person]}
        breach={@chosen}
        key={@chosen.rule}
      />
    </tabs.Panel>
  </div>
}

view Causes(incident: Incident) {
  <section id="causes">
    <h3>"What would have helped"</h3>
    <ul>
      for cause in incident.causes key cause.event {
        is_whole = cause.minutes() == incident.span.length()
        <li>
          <span class="symbol" aria-hidden="true"><EventIcon happening={cause.event}/></span>
          <span class="words">
            "Without {dashboard.cruise.itinerary.describe(cause.event)}: "
            <strong>
              if is_whole { "no shortfall" } else { "{length_text(cause.minutes())} less" }
            </strong>
          </span>
        </li>
      }
    </ul>
    if incident.causes.is_empty() {
      <p class="nothing">
        "Dropping any one port call, drill or clock change wouldn't have shortened it."
      </p>
    }
  </section>
}
