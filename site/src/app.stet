import icons { Icon }
import widgets/tooltips
import ./dashboard
import ./views/filters { CrewFilter, DayFilter, Scope }
import ./views/summary { Summary }
import ./views/timeline { Timeline }

view Page() {
  <Masthead/>
  <main class="deck">
    <div class="controls">
      <CrewFilter/>
      <DayFilter/>
    </div>
    <div class="charts">
      <Scope/>
      <Summary/>
      <Timeline/>
    </div>
  </main>
  <tooltips.Tooltips/>
}

view Masthead() {
  live itinerary = dashboard.cruise.itinerary

  <header class="masthead">
    <Icon name={icons.ship}/>
    <hgroup>
      <h1>"Crew Rest at Sea"</h1>
      <p>"A roster can look fine day by day, and still leave people exhausted."</p>
    </hgroup>
    <p class="voyage-name">"{@itinerary.name}, {@itinerary.plans.size} days"</p>
  </header>
}
