import test_tabs { BrowserTab, css, open_tab, role }
import ../model { Expected, broken_limits, expected_incidents, roster_times, runs_of, work_minutes }
import ../page { bar_for, first_incidents, minutes_in, moment_at, percent_of, press_row, unbroken }
import ../rules/limits { Limits }
import ../ship/crew { DutyKind, Job }
import ../ship/voyage

with test_tabs

data Opened { tab: BrowserTab, one: Expected, work: List<Bool>, times: List<Int> }

fn open_shortfall(one: Expected) -> Opened {
  (tab, times) = (open_tab("/"), roster_times(voyage.invent(1)))
  tab.click(bar_for(one, times))
  Opened { tab, one, work: work_minutes(one.person.duties, times), times }
}

// This one follows the late sailing from Ibiza, on day 6.
fn open_late_night() -> Opened {
  open_shortfall(
    first_incidents().first_where(one => one.person.role == :performer) else panic("none")
  )
}

fn Opened.rest_until(self, end: Int, width: Int = 1440) -> Int {
  @work[end - width..end].count(is_working => not is_working)
}

// Reads the rest out of the sentence over the chart.
fn Opened.rest_shown(self) -> Int {
  sentence = @tab.texts(css("#reading"))[0]
  (_, some(after)) =
    sentence.replace(" is ", " had ").cut_text(" had ") else panic("it has no rest")
  minutes_in(after.cut('.').0.replace(" of rest", ""))
}

fn Opened.worst_rest(self, width: Int) -> Int {
  ends =
    List.filled_by(@one.to - @one.from, index => @one.from + index + 1).filter(end => end >= width)
  ends.map(end => @rest_until(end, width: width)).min() else panic("it's empty")
}

test "the window starts where rest was least, slides, and goes back" {
  opened = open_late_night()
  tab = opened.tab
  worst = opened.worst_rest(1440)
  expect opened.rest_shown() == worst and tab.is_disabled("Go to the worst window")
  expect minutes_in(tab.texts(css("#reading .danger"))[0].replace(" short.", "")) == 600 - worst

  end = opened.one.from
  tab.type("Slide the window", "{end}")
  expect tab.texts(css("#reading"))
    == ["The 24 hours to {moment_at(end, opened.times)} had 10 h of rest. That's enough."]
  tab.type("Slide the window", "{end + 1}")
  expect opened.rest_shown() == 599 and tab.is_visible("That's {unbroken("1 min")} short.")
  tab.click("Go to the worst window")
  expect opened.rest_shown() == worst
}

test "the calendar days, the rests and the curve are those of the person's roster" {
  opened = open_late_night()
  tab = opened.tab
  days = [5, 6, 7].map(day => opened.times.find(day * 1440 + 1439) else panic("no such day"))
  totals = tab.texts(css(".calendar-day strong")).map(text => minutes_in(text))
  expect totals == days.map(last => opened.rest_until(last + 1))

  rests =
    runs_of(opened.work, false).filter(((from, to)) => to > days[0] - 1439 and from <= days[2])
  expect tab.count(css(".rest")) == rests.size
  expect tab.count(css(".rest.proper")) == rests.count(((from, to)) => to - from >= 360)

  limit_y = (tab.attribute(css("line.limit"), "y1") else "").to_int() else panic("no limit")
  points = (tab.attribute(css(".curve"), "points") else "").words().list()
  expect points.size > 10
  for point in points {
    [minute, y] =
      point.split(',').list().filter_map(number => number.to_int()) else panic("no point")
    expect 600 + limit_y - y == opened.rest_until(minute + 1)
  }
}

test "the key names the duties in the window, with their time in it" {
  opened = open_late_night()
  end = opened.one.from
  opened.tab.type("Slide the window", "{end}")
  for job in [Job.show, Job.deck_party] {
    work = work_minutes(opened.one.person.duties.filter(duty => duty.job == job), opened.times)
    entry =
      opened.tab.texts(css("#duty-key li")).first_where(text => text.starts_with(job.title)) else ""
    expect minutes_in(entry) == work[end - 1440..end].count(is_working => is_working)
  }
}

test "a hidden kind of duty is still drawn as work" {
  opened = open_late_night()
  tab = opened.tab
  (duties, rests, reading) = (tab.count(css(".duty")), tab.texts(css(".rest")), opened.rest_shown())
  port_duties = tab.count(css(".duty.kind-port"))
  expect port_duties > 0
  tab.click("Close")
  tab.click("Port work")
  tab.click(bar_for(opened.one, opened.times))
  expect tab.count(css(".duty.unnamed")) == port_duties and tab.count(css(".duty.kind-port")) == 0
  expect (tab.count(css(".duty")), tab.texts(css(".rest")), opened.rest_shown())
    == (duties, rests, reading)
}

test "with every kind hidden, a shortfall under a new filter and limit has the roster's real rest" {
  (tab, cruise) = (open_tab("/"), voyage.invent(1))
  for kind in DutyKind.all { tab.click(kind.title) }
  press_row(tab, "Guest services")
  tab.type("Rest in any 24 hours", "660")

  one = expected_incidents(cruise, Limits { daily: 660 })
      .first_where(it => it.person.role == :performer)
    else panic("none")
  times = roster_times(cruise)
  tab.click(bar_for(one, times))
  opened = Opened { tab, one, work: work_minutes(one.person.duties, times), times }
  worst = opened.worst_rest(1440)
  expect opened.rest_shown() == worst
  expect tab.count(css(".duty")) == tab.count(css(".duty.unnamed"))
  expect tab.texts(css("#duty-key strong")).map(text => minutes_in(text)) == [1440 - worst]

  days = tab.texts(css(".calendar-day .day-name:first-child"))
    .filter_map(text => text.cut(',').0.replace("Day ", "").to_int())
  rested = days.map(
    day => List
      .filled_by(times.size, at => at)
      .count(at => times[at] / 1440 == day - 1 and not opened.work[at])
  )
  expect days.size >= 3
    and tab.texts(css(".calendar-day strong")).map(text => minutes_in(text)) == rested
}

test "a close-up judges its window, its days and its rests by the company's own limits" {
  (tab, cruise) = (open_tab("/"), voyage.invent(1))
  tab.type("Rest in any 24 hours", "780")
  tab.type("Unbroken daily rest", "240")
  one = expected_incidents(cruise, Limits { daily: 780, unbroken: 240 })
      .first_where(it => it.person.role == :waiter)
    else panic("none")
  times = roster_times(cruise)
  tab.click(bar_for(one, times))
  worst = Opened { tab, one, work: work_minutes(one.person.duties, times), times }.worst_rest(1440)
  expect minutes_in(tab.texts(css("#reading .danger"))[0].replace(" short.", "")) == 780 - worst
  expect tab.is_visible("Limit {unbroken("13 h")}")

  // Some days and some rests are between the usual limit and this one, so the two can be told
  // apart.
  totals = tab.texts(css(".calendar-day strong")).map(text => minutes_in(text))
  marked = tab.texts(css(".calendar-day .danger")).map(text => minutes_in(text))
  expect marked == totals.filter(total => total < 780) and marked.any(total => total >= 600)

  var rests = List<Int>()
  for place in 1..=tab.count(css(".rest")) {
    label = tab.attribute(css(".rest:nth-child({place})"), "aria-label") else panic("it has none")
    rest = minutes_in(label.cut_text(" of rest").0)
    expect (tab.count(css(".proper:nth-child({place})")) == 1) == (rest >= 240)
    rests.push(rest)
  }

  expect rests.any(rest => 240 <= rest < 360)
}

test "each limit that a shortfall broke has its own tab and window" {
  set_time_limit(120s)
  opened = open_shortfall(first_incidents().max_by(one => one.to - one.from) else panic("none"))
  broken = broken_limits(opened.work, Limits {})[opened.one.from..opened.one.to]
  expect broken.any(flags => flags.0)
    and broken.any(flags => flags.1)
    and broken.any(flags => flags.2)
  opened.tab.click(role(:tab, "Rest in any 24 hours"))
  expect opened.rest_shown() == opened.worst_rest(1440)
  opened.tab.click(role(:tab, "Rest in any 7 days"))
  expect opened.rest_shown() == opened.worst_rest(10_080)

  opened.tab.click(role(:tab, "Unbroken daily rest"))
  end = opened.tab.value("Slide the window").to_int() else panic("it isn't a number")
  touching = runs_of(opened.work, false).filter(((from, to)) => from < end and to > end - 1440)
  expect opened.rest_shown() == touching.map(((from, to)) => to - from).max()
    and opened.rest_shown() < 360
}

test "the window can't be slid back to before the voyage" {
  opened = open_shortfall(
    first_incidents().first_where(one => one.person.role == :steward) else panic("none")
  )
  opened.tab.type("Slide the window", "10")
  expect opened.tab.value("Slide the window") == "1440"
    and opened.rest_shown() == opened.rest_until(1440)
}

test "the window follows a drag, and stops when the button is let go" {
  tab = open_late_night().tab
  start = tab.value("Slide the window")
  tab.point_at(css(".window-track"), 100.0, 60.0)
  expect tab.value("Slide the window") == start
  tab.pointer_down()
  pressed = tab.value("Slide the window")
  tab.point_at(css(".window-track"), 200.0, 60.0)
  dragged = tab.value("Slide the window")
  tab.pointer_up()
  tab.point_at(css(".window-track"), 300.0, 60.0)
  expect pressed != start and dragged != pressed and tab.value("Slide the window") == dragged
}

test "a week's window is drawn seven days wide, under days that are marked by their totals" {
  opened = open_shortfall(first_incidents().max_by(one => one.to - one.from) else panic("none"))
  tab = opened.tab
  tab.click(role(:tab, "Rest in any 7 days"))
  [from, to] = ["min", "max"].filter_map(
    name => (tab.attribute("Slide the window", name) else "").to_float()
  ) else panic("no range")
  end = tab.value("Slide the window").to_float() else panic("it isn't a number")
  minutes_per_percent = (to - from) / 100.0
  expect (percent_of(tab, css(".window"), "width") * minutes_per_percent - 10_080.0).abs() < 0.5
  expect (
    from + percent_of(tab, css(".window"), "left") * minutes_per_percent + 10_080.0 - end
  ).abs() < 0.5

  totals = tab.texts(css(".calendar-day strong")).map(text => minutes_in(text))
  marked = tab.texts(css(".calendar-day .danger")).map(text => minutes_in(text))
  expect marked == totals.filter(total => total < 600) and not marked.is_empty()
}
