// A slow, plain model of the page's figures. It shares no code with the rules: it runs the ship's
// clock a minute at a time, marks each minute of work, and counts.
import ./rules/calendar { ClockChange, RosterTime }
import ./rules/limits { Limits }
import ./ship/crew { Duty, Person }
import ./ship/itinerary { Event }
import ./ship/voyage { Voyage }

// Returns the time on the roster at each real minute. The hour that the clocks repeat belongs to
// whatever was going on at 01:59. On `steady_day` the clocks are left alone.
pub fn roster_times(cruise: Voyage, steady_day: Int? = none) -> List<Int> {
  var times = List<Int>()
  for index, day in cruise.itinerary.calendar.days {
    change = if index == steady_day { ClockChange.steady } else { day.change }
    for time in 0..1440 {
      if change == :forward and 120 <= time < 180 { continue }
      times.push(index * 1440 + time)
      if change == :back and time == 119 { times.grow_by(60, index * 1440 + time) }
    }
  }

  times
}

// Returns the first real minute of a duty, and the one after its last.
pub fn real_times(duty: Duty, times: [Int]) -> (Int, Int) {
  (minute_of(duty.from, times), minute_of(duty.to, times))
}

fn minute_of(time: RosterTime, times: [Int]) -> Int {
  var minute = times.partition_point(other => other < time.minute)
  for _ in 0..time.again {
    if times.get(minute) == time.minute { minute += 1 }
  }

  minute
}

pub fn work_minutes(duties: [Duty], times: [Int]) -> List<Bool> {
  var is_working = List.filled(times.size, false)
  for duty in duties {
    (from, to) = real_times(duty, times)
    is_working[from..to].fill(true)
  }

  is_working
}

// Returns each run of minutes for which `flags` has `wanted`.
pub fn runs_of(flags: [Bool], wanted: Bool) -> List<(Int, Int)> {
  var runs = List<(Int, Int)>(), from = 0
  for minute in 0..=flags.size {
    if minute < flags.size and flags[minute] == wanted { continue }
    if from < minute { runs.push((from, minute)) }
    from = minute + 1
  }

  runs
}

// Returns whether the daily, the weekly and the unbroken limit are broken at each minute.
pub fn broken_limits(work: [Bool], limits: Limits) -> List<(Bool, Bool, Bool)> {
  var is_asleep = List.filled(work.size, false)
  for (from, to) in runs_of(work, false) {
    if to - from >= limits.unbroken { is_asleep[from..to].fill(true) }
  }

  var broken = List<(Bool, Bool, Bool)>(), daily = 0, weekly = 0, last_asleep = -1
  for minute, is_working in work {
    if not is_working { (daily, weekly) = (daily + 1, weekly + 1) }
    if minute >= 1440 and not work[minute - 1440] { daily -= 1 }
    if minute >= 10_080 and not work[minute - 10_080] { weekly -= 1 }
    if is_asleep[minute] { last_asleep = minute }
    broken.push(
      (
        minute >= 1439 and daily < limits.daily,
        minute >= 10_079 and weekly < limits.weekly,
        minute - last_asleep >= 1440,
      )
    )
  }

  broken
}

// `seen_from` is the start of the earliest window that fell short, and `day` counts from 0.
pub data Expected {
  person: Person,
  from: Int,
  to: Int,
  day: Int,
  seen_from: Int,
  is_missed_by_daily_totals: Bool,
}

pub fn expected_incidents(cruise: Voyage, limits: Limits) -> List<Expected> {
  times = roster_times(cruise)
  cruise.crew.flat_map(person => expected_for(person, times, limits)).sorted_by(one => one.from)
}

fn expected_for(person: Person, times: [Int], limits: Limits) -> List<Expected> {
  work = work_minutes(person.duties, times)
  broken = broken_limits(work, limits)
  var rest_by_day = List.filled(21, 0)
  for minute, is_working in work {
    if not is_working { rest_by_day[times[minute] / 1440] += 1 }
  }

  runs_of(broken.map(flags => flags.0 or flags.1 or flags.2), true).map(((from, to)) => {
    var seen_from = from
    for minute in from..to {
      seen_from = min(seen_from, minute + 1 - if broken[minute].1 { 10_080 } else { 1440 })
    }

    days = rest_by_day[times[seen_from] / 1440..times[to - 1] / 1440 + 1]
    is_missed_by_daily_totals = days.all(rest => rest >= limits.daily)
    Expected { person, from, to, day: times[from] / 1440, seen_from, is_missed_by_daily_totals }
  })
}

// Returns the four figures at the top of the page.
pub fn expected_figures(expected: [Expected]) -> List<Text> {
  minutes = expected.sum(one => one.to - one.from)
  [
    "{expected.size}",
    "{Set.of(expected.map(one => one.person.id)).size}",
    "{((minutes + 30) / 60).with_commas()} h",
    "{expected.count(one => one.is_missed_by_daily_totals)}",
  ]
}

// Returns how many of an incident's minutes would have met every limit without an event's duties.
pub fn minutes_owed_to(event: Event, one: Expected, times: [Int], limits: Limits) -> Int {
  kept = one.person.duties.filter(duty => duty.cause != event)
  if kept.size == one.person.duties.size { return 0 }
  broken = broken_limits(work_minutes(kept, times[..min(one.to + 1440, times.size)]), limits)
  broken[one.from..one.to].count(flags => flags == (false, false, false))
}

pub fn short_flags(duties: [Duty], times: [Int], limits: Limits) -> List<Bool> {
  broken_limits(work_minutes(duties, times), limits).map(flags => flags.0 or flags.1 or flags.2)
}

// Returns the minutes that these people spent short, less what they would have with a day's clocks
// left alone.
pub fn expected_balance(day: Int, people: [Person], cruise: Voyage, limits: Limits) -> Int {
  (times, steady) = (roster_times(cruise), roster_times(cruise, steady_day: day))
  people.sum(person => {
    short_flags(person.duties, times, limits).count(is_short => is_short)
      - short_flags(person.duties, steady, limits).count(is_short => is_short)
  })
}

// `minutes` are those of one incident that are charged to an event.
pub data Charge { event: Event, one: Expected, minutes: List<Int> }

// Checks everyone who was short again without each of `events`, however far away it was.
pub fn expected_charges(
  events: [Event],
  expected: [Expected],
  cruise: Voyage,
  limits: Limits,
) -> List<Charge> {
  times = roster_times(cruise)
  var charges = List<Charge>()
  for person in cruise.crew {
    theirs = expected.filter(one => one.person.id == person.id)
    if theirs.is_empty() { continue }
    short = short_flags(person.duties, times, limits)
    for event in events {
      kept = person.duties.filter(duty => duty.cause != event)
      is_spared = match event {
        :clock_change(day) => spared_by_steady_clocks(
          person,
          short,
          times,
          roster_times(cruise, steady_day: day),
          limits,
        )
        _ if kept.size < person.duties.size =>
          short_flags(kept, times, limits).map(is_short => not is_short)
        else => continue
      }

      for one in theirs {
        minutes = List.filled_by(one.to - one.from, at => one.from + at).filter(at => is_spared[at])
        if not minutes.is_empty() { charges.push(Charge { event, one, minutes }) }
      }
    }
  }

  charges
}

// Shortfalls on the two voyages are compared together if they run into each other, on the roster or
// in real minutes. What they shrink by is taken from the first real minutes that wouldn't have been
// short.
fn spared_by_steady_clocks(
  person: Person,
  short: [Bool],
  times: [Int],
  steady: [Int],
  limits: Limits,
) -> List<Bool> {
  (twins, would_be_short) = (twins_of(times, steady), short_flags(person.duties, steady, limits))
  (actual, remaining) = (runs_of(short, true), runs_of(would_be_short, true))
  either = List.filled_by(times.size, minute => short[minute] or would_be_short[twins[minute]])

  // Each run on the roster starts with its own label. The last is for the hour that's skipped.
  runs = runs_of(either, true)
  var labels = List.filled_by(runs.size + 1, index => index)
  homes = remaining.map(((first, _)) => run_at(twins.partition_point(twin => twin < first), runs))
  for index, (first, after) in remaining {
    for (from, to) in actual {
      if to < first or after < from { continue }
      (lost, kept) = (labels[homes[index]], labels[run_at(from, runs)])
      labels = labels.map(label => if label == lost { kept } else { label })
    }
  }

  var owed = List.filled(labels.size, 0), is_spared = List.filled(times.size, false)
  for (from, to) in actual { owed[labels[run_at(from, runs)]] += to - from }
  for index, (first, after) in remaining { owed[labels[homes[index]]] -= after - first }
  for (from, to) in actual {
    label = labels[run_at(from, runs)]
    for minute in from..to {
      is_extra = twins[minute] == twins[minute - 1]
      is_spared[minute] = owed[label] > 0 and (is_extra or not would_be_short[twins[minute]])
      if is_spared[minute] { owed[label] -= 1 }
    }
  }

  is_spared
}

fn run_at(minute: Int, runs: [(Int, Int)]) -> Int {
  runs.find_where(((from, to)) => from <= minute <= to) else runs.size
}

// Returns, for each real minute, the minute of the steady voyage that's at the same time on the
// roster. An hour that's only repeated on the real voyage stays with the minute before it.
fn twins_of(times: [Int], steady: [Int]) -> List<Int> {
  var twins: List<Int> = [0], twin = 0
  for time in times[1..] {
    if steady[twin + 1] <= time { twin += 1 }
    while steady[twin] < time { twin += 1 }
    twins.push(twin)
  }

  twins
}

// Returns the minutes that these people rested on each day, in rests of 0, 2, 4, 6 and 8 hours and
// up, and last in shorter rests that run off the record.
pub fn expected_bands(crew: [Person], times: [Int]) -> List<List<Int>> {
  var days = List.filled(times[times.size - 1] / 1440 + 1, List.filled(6, 0))
  for person in crew {
    for (from, to) in runs_of(work_minutes(person.duties, times), false) {
      is_cut_off = to - from < 480 and (from == 0 or to == times.size)
      band = if is_cut_off { 5 } else { min((to - from) / 120, 4) }
      for time in times[from..to] { days[time / 1440][band] += 1 }
    }
  }

  days
}
