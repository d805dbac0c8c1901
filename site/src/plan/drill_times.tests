import ../model { roster_times }
import ../rules/limits { hour }
import ../ship/voyage
import ./cases { luggage_plan }
import ./plan_model { changed, minutes_short, planned }

fn crew_short(cruise: Voyage, limits: Limits) -> Int {
  times = roster_times(cruise)
  cruise.crew.sum(person => minutes_short(person.duties, times, limits))
}

test "each time's saving is the fall in the minutes that the model counts" {
  set_time_limit(240s)
  strict = Limits { daily: 11 * hour, weekly: 90 * hour, unbroken: 7 * hour }
  with_plan = planned(voyage.invent(1), luggage_plan()) else panic("the plan is allowed")
  (cruise, limits) = each((with_plan, Limits {}), (voyage.invent(2), strict))
  before = crew_short(cruise, limits)
  for event in cruise.itinerary.events() {
    :drill(day) = event else continue
    expected = List.filled_by(21, step => {
      starts = 480 + 30 * step
      after = changed(cruise, :drill_move(DrillMove { day, starts })) else panic("it's allowed")
      DrillTime { starts, saving: before - crew_short(after, limits) }
    })

    expect DrillTrials(day, cruise).times(limits) == expected
  }
}

test "the best time is the earliest of those that save most, and none if none saves" {
  times =
    [(600, 5), (480, -9), (540, 5), (510, 4)].map(it => DrillTime { starts: it.0, saving: it.1 })
  expect best_of(times)?.starts == 540
  expect best_of([times[1], DrillTime { starts: 510, saving: 0 }]) is none
}
