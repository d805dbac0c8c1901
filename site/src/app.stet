import icons { Icon }
import widgets/dialog
import widgets/toasts
import widgets/tooltips
import ./dashboard
import ./views/causes { EventRanking, JobRanking }
import ./views/close_up { CloseUp }
import ./views/filters { CrewFilter, DayFilter, Scope }
import ./views/fragment_chart { FragmentChart }
import ./views/limits_panel { LimitsPanel }
import ./views/method { Method }
import ./views/people { People }
import ./views/plan_panel { PlanPanel }
import ./views/summary { Summary }
import ./views/timeline { Timeline }

view Page() {
  <Masthead/>
  <main class="deck">
    <div class="controls">
      <CrewFilter/>
      <DayFilter/>
      <LimitsPanel/>
    </div>
    <div class="charts">
      <Scope/>
      <Summary/>
      <Timeline/>
      <FragmentChart/>
    </div>
    <div class="rankings">
      <PlanPanel/>
      <EventRanking/>
      <JobRanking/>
    </div>
    <div class="details">
      <People/>
      <Method/>
    </div>
  </main>
  if dashboard.opened is some(incident) { <CloseUp incident={incident} key={incident.id()}/> }
  <dialog.ConfirmDialog/>
  <toasts.ToastList/>
  <tooltips.Tooltips/>
}

view Masthead() {
  live itinerary = dashboard.cruise.itinerary
  live number = dashboard.voyage_number

  <header class="masthead">
    <Icon name={icons.ship}/>
    <hgroup>
      <h1>"Crew Rest at Sea"</h1>
      <p>"A roster can look fine day by day, and still leave people exhausted."</p>
    </hgroup>
    <div class="voyage-picker">
      <p aria-live="polite">
        <strong>"Voyage {@number}: {@itinerary.name}"</strong>
        <small>"{@itinerary.plans.size} days, with an invented crew and rosters"</small>
      </p>
      <button
        class="icon"
        aria-label="Previous voyage"
        disabled={@number == 1}
        on.click={dashboard.sail(@number - 1)}
      >
        <Icon name={icons.chevron_left}/>
      </button>
      <button on.click={dashboard.sail(@number + 1)}>
        "Next voyage"<Icon name={icons.chevron_right}/>
      </button>
    </div>
  </header>
}
