// What a drill would save or cost at each time that it can start.
import ../findings/balance { Measured, measure, time_short }
import ../rules/limits { Limits }
import ../ship/voyage { Voyage }
import ./changes { Change, DrillMove, start_times }

// The crew's rest as it is, and with one drill at each of `start_times`. Measuring it is the slow
// part, and no limit bears on that, so it's kept while the limits move.
pub type DrillTrials { now: List<Measured>, moved: List<List<Measured>> }

pub fn DrillTrials.new(day: Int, voyage: Voyage) -> DrillTrials {
  require voyage.itinerary.drill_on(day) is not none

  calendar = voyage.itinerary.calendar
  moved = start_times.map(starts => {
    var trial = voyage
    Change.drill_move(DrillMove { day, starts }).make(edit trial)
    measure(trial.crew, calendar)
  })

  DrillTrials { now: measure(voyage.crew, calendar), moved }
}

// A cost is a negative saving.
pub data DrillTime { key starts: Int, saving: Int }

pub fn DrillTrials.times(self, limits: Limits) -> List<DrillTime> {
  before = time_short(@now, :everyone, limits)
  List.filled_by(start_times.size, index => DrillTime {
    starts: start_times[index],
    saving: before - time_short(@moved[index], :everyone, limits),
  })
}

// Returns the earliest time with the greatest saving, if any saves.
pub fn best_of(times: [DrillTime]) -> DrillTime? {
  claim match result {
    some(best) => times.has(best) and best.saving > 0 and every time in times {
      time.saving < best.saving or (time.saving == best.saving and best.starts <= time.starts)
    }
    none => every time in times { time.saving <= 0 }
  }

  times.filter(time => time.saving > 0).min_by(time => (-time.saving, time.starts))
}
