// The times that a drill can move to.
import ../dashboard
import ../plan/changes { DrillMove }
import ../plan/drill_times { DrillTrials, best_of }
import ../rules/calendar { clock_text }
import ./format { effect_text }

pub view DrillPicker(day: Int) {
  live trials = DrillTrials(day, dashboard.cruise)
  live times = @trials.times(dashboard.limits)
  live best = best_of(@times)?.starts
  live current = dashboard.cruise.itinerary.drill_on(day)?.starts

  <div id="drill-times" role="group" aria-labelledby="drill-times-title">
    <h3 id="drill-times-title" tabindex="-1">"Move this drill"</h3>
    <p>"What each start would save or cost the whole crew, over the whole voyage."</p>
    <div class="times">
      for time in @times {
        <button
          class="plain time"
          class.best={time.starts == @best}
          aria-pressed={time.starts == @current}
          on.click={_ = dashboard.add_change(:drill_move(DrillMove { day, starts: time.starts }))}
        >
          <strong>{clock_text(time.starts)}</strong>" "
          if time.starts == @best { <span class="mark">"Best"</span>" " }
          if time.starts == @current { <span class="mark">"Current"</span>" " }
          <span class="effect" class.success={time.saving > 0} class.danger={time.saving < 0}>
            {effect_text(time.saving)}
          </span>
        </button>
      }
    </div>
  </div>
}
