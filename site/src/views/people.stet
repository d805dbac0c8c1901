// Every shortfall, as a lane for each person or as a table.
import widgets/tabs
import ../dashboard
import ../findings/incidents { Incident }
import ../findings/lanes { rows_for }
import ../ship/crew { Person }
import ./format { span_text, tone_of }
import ./incident_table { IncidentTable }
import ./track { DayColumns, Placed }

table Layout | title: Str {
  lanes      | "By person"
  table      | "As a table"
}

pub view People() {
  var layout = Layout.lanes

  <section class="panel" id="people">
    <header>
      <h2>"Who was short"</h2>
      <p>"Press a shortfall to see the roster behind it."</p>
    </header>
    if dashboard.shown_incidents.is_empty() {
      <p class="nothing">"Nobody here fell short. Try another filter, or a stricter limit."</p>
    } else {
      <tabs.Tabs
        id="layout"
        aria-label="Layout"
        items={Layout.all}
        selected={@layout}
        on.select={@layout = value}
      >
        view label(choice) { {choice.title} }
      </tabs.Tabs>
      <tabs.Panel id="layout">
        match @layout {
          :lanes => <Lanes/>
          :table => <IncidentTable/>
        }
      </tabs.Panel>
    }
  </section>
}

view Lanes() {
  <div class="chart">
    <div class="chart-row lane">
      <span class="name">"Day"</span>
      <div class="days">
        for index, day in dashboard.calendar.days key index {
          <Placed span={day.span} range={dashboard.whole_voyage}>"{index + 1}"</Placed>
        }
      </div>
    </div>
    <div class="lanes">
      <div class="chart-row backdrop"><span></span><div class="plot"><DayColumns/></div></div>
      for person in dashboard.shown_crew {
        theirs = dashboard.shown_incidents.filter(incident => incident.person == person.id)
        if not theirs.is_empty() { <Lane person={person} theirs={theirs}/> }
      }
    </div>
  </div>
}

view Lane(person: Person, theirs: [Incident]) {
  live subgroup = dashboard.chosen.group.subgroups().first_where(group => group.has(person.role))
    else panic("only the chosen group has lanes")

  // On the narrowest chart, these shares of the voyage are a bar's least width and the margin round
  // its target, as people.css has them.
  live length = dashboard.whole_voyage.length()
  live rows = rows_for(theirs.map(incident => incident.span), @length / 60, @length / 80)

  <div class="chart-row lane {tone_of(@subgroup)}">
    <span class="name" data-tip="{person.name}, {person.role.title.lower_ascii()}">
      {person.name}
    </span>
    <div class="bars" style.--last-row="{@rows.max() else 0}">
      for index, incident in theirs key incident.id() {
        words = "{person.name}: {span_text(incident.span, dashboard.calendar)}"
        is_dimmed =
          dashboard.spotlight is some(spotlight) and spotlight.parts_of(incident).is_empty()
        <Placed
          span={incident.span}
          range={dashboard.whole_voyage}
          class="slot"
          style.--row="{@rows[index]}"
        >
          <button
            class="plain incident"
            class.dimmed={is_dimmed}
            aria-label={words}
            data-tip={words}
            on.click={dashboard.open_incident(incident.id())}
          ></button>
        </Placed>
      }
    </div>
  </div>
}
