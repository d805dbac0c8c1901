import icons { Icon }
import ../dashboard
import ../findings/rankings { Spotlight, cost_of }
import ./drill_picker { DrillPicker }
import ./format { balance_text, total_text }
import ./headcount_chart { HeadcountChart }
import ./voyage_strip { VoyageStrip }

pub view Timeline() {
  <section class="panel" id="timeline">
    <header>
      <h2>"When rest ran short"</h2>
      <p>"How many people’s last 24 hours or 7 days broke a limit, minute by minute."</p>
    </header>
    <div class="chart">
      <VoyageStrip/>
      <HeadcountChart/>
    </div>
    <div class="caption" class.lit={dashboard.spotlight is not none} role="status">
      if dashboard.spotlight is some(spotlight) {
        <span class="swatch"></span>
        <p>
          <span>{spotlight_text(spotlight)}</span>
          if spotlight is :event(:clock_change(day)) {
            " "<span class="balance">{balance_text(dashboard.balance_on(day))}</span>
          }
        </p>
        <button
          class="ghost icon small"
          aria-label="Stop picking this out"
          on.click={dashboard.toggle_spotlight(spotlight)}
        >
          <Icon name={icons.x}/>
        </button>
      } else {
        <p>"Press a port, a drill or a clock change to see what it cost."</p>
      }
    </div>
    if dashboard.spotlight is some(:event(:drill(day))) { <DrillPicker day={day}/> }
  </section>
}

fn spotlight_text(spotlight: Spotlight) -> Text {
  shown = dashboard.shown_incidents
  touched = shown.count(incident => not spotlight.parts_of(incident).is_empty())
  share = "{touched} of {shown.size.with_noun("shortfall", "shortfalls")}"
  match spotlight {
    :job(job) => "{job.title} appears in {share}."
    :event(event) => {
      name = dashboard.cruise.itinerary.describe(event)
      if touched == 0 { return "{name} added nothing to these shortfalls." }
      "{name} cost {total_text(cost_of(event, shown).minutes)}, in {share}."
    }
  }
}
