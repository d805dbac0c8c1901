// Every shortfall, as a lane for each person or as a table.
import widgets/tabs
import ../dashboard
import ../findings/incidents { Incident }
import ../findings/lanes { rows_for }
import ../ship/crew { Person }
import ./format { span_text, tone_of }
import ./incident_table { IncidentTable }
import ./track { DayColumns, Placed }

// A bar is at least this wide, and can be pressed this far beyond its edges. people.css takes both
// from here.
const least_bar_pixels = 4
const bar_margin_pixels = 3

// A lane's rows are worked out for a phone, where the voyage is drawn narrowest. That's the 20rem
// of `--chart-width`, less the 4.8rem that people.css gives the names: 243 pixels, rounded down.
const narrowest_voyage_pixels = 240

table Layout | title: Str {
  lanes      | "By person"
  table      | "As a table"
}

pub view People() {
  var layout = Layout.lanes

  <section class="panel" id="people">
    <header>
      <h2>"Who was short"</h2>
      <p>"Press a shortfall to see the roster behind it."</p>
    </header>
    if dashboard.shown_incidents.is_empty() {
      <p class="nothing">"Nobody here fell short. Try another filter, or a stricter limit."</p>
    } else {
      <tabs.Tabs
        id="layout"
        aria-label="Layout"
        items={Layout.all}
        selected={@layout}
        on.select={@layout = value}
      >
        view label(choice) { {choice.title} }
      </tabs.Tabs>
      <tabs.Panel id="layout">
        match @layout {
          :lanes => <Lanes/>
          :table => <IncidentTable/>
        }
      </tabs.Panel>
    }
  </section>
}

view Lanes() {
  <div class="chart">
    <div class="chart-row lane">
      <span class="name">"Day"</span>
      <div class="days">
        for index, day in dashboard.calendar.days key index {
          <Placed span={day.span} range={dashboard.whole_voyage}>"{index + 1}"</Placed>
        }
      </div>
    </div>
    <div
      class="lanes"
      style.--least-bar="{least_bar_pixels}px"
      style.--bar-margin="{bar_margin_pixels}px"
    >
      <div class="chart-row backdrop"><span></span><div class="plot"><DayColumns/></div></div>
      for person in dashboard.shown_crew {
        theirs = dashboard.shown_incidents.filter(incident => incident.person == person.id)
        if not theirs.is_empty() { <Lane person={person} theirs={theirs}/> }
      }
    </div>
  </div>
}

// Returns the minutes that this many pixels stand for, where the voyage is drawn narrowest.
fn minutes_across(pixels: Int) -> Int {
  dashboard.whole_voyage.length() * pixels / narrowest_voyage_pixels
}

view Lane(person: Person, theirs: [Incident]) {
  live subgroup = dashboard.chosen.group.subgroups().first_where(group => group.has(person.role))
    else panic("only the chosen group has lanes")
  live spans = theirs.map(incident => incident.span)
  live rows = rows_for(@spans, minutes_across(least_bar_pixels), minutes_across(bar_margin_pixels))

  <div class="chart-row lane {tone_of(@subgroup)}">
    <span class="name" data-tip="{person.name}, {person.role.title.lower_ascii()}">
      {person.name}
    </span>
    <div class="bars" style.--last-row="{@rows.max() else 0}">
      for index, incident in theirs key incident.id() {
        words = "{person.name}: {span_text(incident.span, dashboard.calendar)}"
        is_dimmed =
          dashboard.spotlight is some(spotlight) and spotlight.parts_of(incident).is_empty()
        <Placed
          span={incident.span}
          range={dashboard.whole_voyage}
          class="slot"
          style.--row="{@rows[index]}"
        >
          <button
            class="plain incident"
            class.dimmed={is_dimmed}
            aria-label={words}
            data-tip={words}
            on.click={dashboard.open_incident(incident.id())}
          ></button>
        </Placed>
      }
    </div>
  </div>
}
