// The days of the voyage, with their ports, drills and clock changes, as a heading for the charts.
import icons { Icon }
import ../dashboard
import ../findings/rankings { Spotlight }
import ../ship/itinerary { Event }
import ../ship/routes { DayKind }
import ./track { Placed }

pub view VoyageStrip() {
  live itinerary = dashboard.cruise.itinerary

  <div class="chart-row">
    <div class="legend">
      <span>"Day"</span><span>"Port"</span><span>"Drill"</span><span>"Clocks"</span>
    </div>
    <div class="strip">
      for index, day in dashboard.calendar.days key index {
        plan = @itinerary.plans[index]
        <Placed span={day.span} range={dashboard.whole_voyage} class="day">
          if plan.kind != :sea { <span class="place">{plan.place}</span> }
          <span class="day-number">"{index + 1}"</span>
          for happening in @itinerary.events() if happening.day() == index key happening {
            <Marker happening={happening}/>
          }
        </Placed>
      }
    </div>
  </div>
}

view Marker(happening: Event) {
  live name = dashboard.cruise.itinerary.describe(happening)

  <button
    class="plain marker"
    class.drill={happening is :drill(_)}
    class.clock={happening is :clock_change(_)}
    aria-label={@name}
    aria-pressed={dashboard.spotlight == Spotlight.event(happening)}
    data-tip={@name}
    on.click={
      dashboard.toggle_spotlight(:event(happening))
      if dashboard.spotlight is some(:event(:drill(_))) {
        Window.scroll_into_view("drill-times-title")
      }
    }
  >
    <EventIcon happening={happening}/>
  </button>
}

pub view EventIcon(happening: Event) {
  match happening {
    :port_call(day) => <DayKindIcon kind={dashboard.cruise.itinerary.plans[day].kind}/>
    :drill(_) => <Icon name={icons.life_buoy}/>
    :clock_change(day) => {
      is_forward = dashboard.calendar.days[day].change == :forward
      <span class="shift">
        if is_forward { "+1h" } else { "−1h" }
      </span>
    }
  }
}

pub view DayKindIcon(kind: DayKind) {
  match kind {
    :sea => <Icon name={icons.waves}/>
    :docked => <Icon name={icons.anchor}/>
    :tender => <Icon name={icons.sailboat}/>
    :late => <Icon name={icons.moon}/>
    :turnaround => <Icon name={icons.luggage}/>
  }
}
