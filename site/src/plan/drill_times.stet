// What a drill would save or cost at each time that it can start.
import ../findings/crew_rest {
  Measured, is_measure_of, measure, measured_short, measuring_loses_nothing, really_short,
  time_short,
}
import ../rules/limits { Limits }
import ../ship/voyage { Voyage }
import ./changes { Change, DrillMove, start_times }

// The crew's rest as it is, and with one drill at each of `start_times`. Measuring it is the slow
// part, and no limit bears on that, so it's kept while the limits move.
pub type DrillTrials { now: List<Measured>, moved: List<List<Measured>> }
  claim @moved.size == start_times.size

pub fn DrillTrials.new(day: Int, voyage: Voyage) -> DrillTrials {
  require voyage.itinerary.drill_on(day) is not none
  claim is_measure_of(result.now, voyage.crew, voyage.itinerary.calendar)
  claim every index, starts in start_times {
    is_tried(DrillMove { day, starts }, result.moved[index], voyage)
  }

  calendar = voyage.itinerary.calendar
  moved = start_times.map(
    starts => measure(
      Change.drill_move(DrillMove { day, starts }).made_to(copy voyage).crew,
      calendar,
    )
  )

  DrillTrials { now: measure(voyage.crew, calendar), moved }
}

spec fn is_tried(move: DrillMove, measured: [Measured], voyage: Voyage) -> Bool {
  if Change.drill_move(move).made_to(voyage) returns after {
    is_measure_of(measured, after.crew, voyage.itinerary.calendar)
  }
}

// A cost is a negative saving.
pub data DrillTime { key starts: Int, saving: Int }

pub fn DrillTrials.times(self, limits: Limits) -> List<DrillTime> {
  claim result.size == start_times.size and every index, time in result {
    time.starts == start_times[index]
      and time.saving
        == measured_short(@now, :everyone, limits)
          - measured_short(@moved[index], :everyone, limits)
  }

  before = time_short(@now, :everyone, limits)
  List.filled_by(start_times.size, index => DrillTime {
    starts: start_times[index],
    saving: before - time_short(@moved[index], :everyone, limits),
  })
}

// Returns the earliest time with the greatest saving, if any saves.
pub fn best_of(times: [DrillTime]) -> DrillTime? {
  claim match result {
    some(best) => times.has(best) and best.saving > 0 and every time in times {
      time.saving < best.saving or (time.saving == best.saving and best.starts <= time.starts)
    }
    none => every time in times { time.saving <= 0 }
  }

  times.filter(time => time.saving > 0).min_by(time => (-time.saving, time.starts))
}

// This makes the calls that the page does, from the rosters to a time's saving and then to the
// move.
pub proof fn a_drills_saving_is_the_fall_in_real_minutes(
  day: Int,
  index: Int,
  voyage: Voyage,
  limits: Limits,
) {
  require voyage.itinerary.drill_on(day) is not none and 0 <= index < start_times.size
  claim if DrillTrials(day, voyage) returns trials
      and trials.times(limits) returns times
      and Change.drill_move(DrillMove { day, starts: times[index].starts })
        .made_to(voyage) returns after {
    times[index].saving
      == really_short(voyage.crew, voyage.itinerary.calendar, :everyone, limits)
        - really_short(after.crew, after.itinerary.calendar, :everyone, limits)
  }

  if DrillTrials(day, voyage) returns trials
      and Change.drill_move(DrillMove { day, starts: start_times[index] })
        .made_to(voyage) returns after {
    measuring_loses_nothing(trials.now, voyage.crew, voyage.itinerary.calendar, :everyone, limits)
    measuring_loses_nothing(
      trials.moved[index],
      after.crew,
      voyage.itinerary.calendar,
      :everyone,
      limits,
    )
  }
}
