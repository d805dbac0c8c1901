import test_tabs { BrowserTab, css, open_tab }
import ../model {
  Charge, Expected, expected_balance, expected_charges, expected_figures, expected_incidents,
  minutes_owed_to, roster_times,
}
import ../page {
  as_read, caption, figures, first_incidents, minutes_in, minutes_lasted, open_bar, open_voyage,
  people_drawn, people_expected, percent_of, press_row, turning_points, unbroken,
}
import ../rules/limits { Limits, Rule }
import ../ship/crew { Department, DutyKind, Job }
import ../ship/voyage

with test_tabs

fn with_job(job: Job, expected: [Expected], times: [Int]) -> List<Expected> {
  expected.filter(one => {
    one.person.duties.any(
      duty => duty.job == job
        and duty.from.minute <= times[one.to - 1]
        and duty.to.minute > times[one.seen_from]
    )
  })
}

test "duties are ranked by the shortfalls that they appear in" {
  (tab, all, times) = (open_tab("/"), first_incidents(), roster_times(voyage.invent(1)))
  counts = Job.all
    .filter(job => job != :deep_clean)
    .map(job => (job.title, with_job(job, all, times).size))
  ranked = counts.filter(row => row.1 > 0).sorted_by(row => -row.1)
  expect tab.count(css("#job-ranking .title")) == 8
  tab.click("Show all {ranked.size} duties")
  expect tab.texts(css("#job-ranking .title")) == ranked.map(row => "{row.0}")
  expect tab.texts(css("#job-ranking .amount")) == ranked.map(row => "{row.1}")

  press_row(tab, "Luggage night")
  (luggage, minutes) = (with_job(:luggage, all, times), turning_points(all))
  expect tab.is_visible("Luggage night appears in {luggage.size} of {all.size} shortfalls.")
  expect people_drawn(tab, "path.lit", minutes) == people_expected(luggage, minutes)
}

test "hiding a kind of duty never turns its time into rest" {
  tab = open_tab("/")
  readings = [".figure", "#fragments", "#crew-filter", "#day-filter", "#event-ranking"]
  before = readings.map(selector => tab.texts(css(selector)))
  timeline = tab.attribute(css(".layer.tone-guests"), "d")
  press_row(tab, "Dinner service")
  tab.click("Routine work")
  expect not tab.has_text(css("#job-ranking"), "Dinner service") and tab.count(css("path.lit")) == 0

  for kind in ["Watches", "Port work", "Drills", "Call-outs"] { tab.click(kind) }
  expect tab.is_visible("No recurring duty of these kinds is in a shortfall.")
  expect readings.map(selector => tab.texts(css(selector))) == before
  expect tab.attribute(css(".layer.tone-guests"), "d") == timeline

  tab.click("Routine work")
  expect tab.has_text(css("#job-ranking"), "Dinner service")
}

// Returns all that the page says or draws about rest, which is everything but the duties' ranking.
fn rest_shown(tab: BrowserTab) -> List<Text> {
  panels = [
    ".figures", "#crew-filter", "#day-filter", "#event-ranking", "#timeline", "#fragments",
    "#people",
  ]
  var shown = panels.flat_map(selector => tab.texts(css(selector)))
  for place in 1..=tab.count(css(".layer")) {
    shown.push(tab.attribute(css(".layer:nth-of-type({place})"), "d") else panic("it has no path"))
  }

  for day in tab.texts(css(".day-label")) {
    shown.push(
      tab.attribute(css(".day-bar[aria-label^='Day {day},']"), "aria-label")
        else panic("it has no label")
    )
  }

  shown.push("{tab.count(css(".incident"))} bars")
  shown
}

type Move = row(Text) | limit(Text, Int) | button(Text)

fn make(move: Move, tab: BrowserTab) {
  match move {
    :row(title) => press_row(tab, title)
    :limit(title, minutes) => tab.type(title, "{minutes}")
    :button(label) => tab.click(label)
  }
}

test "hiding changes nothing under any filter or limit, whether that's chosen before or after" {
  set_time_limit(4m)
  (hiding, plain) = (open_tab("/"), open_tab("/", browser: "another"))
  moves: List<Move> = [
    :row("Galley"), :row("Late sailing"), :limit("Rest in any 24 hours", 690), :row("Cook"),
    :limit("Unbroken daily rest", 420), :row("Turnaround"), :button("Next voyage"), :row("Deck"),
    :button("Reset limits"), :button("Clear filters"), :limit("Rest in any 7 days", 5040),
  ]

  for kind in DutyKind.all { hiding.click(kind.title) }
  for move in moves {
    before = rest_shown(plain)
    make(move, hiding)
    make(move, plain)
    expected = rest_shown(plain)
    expect expected != before and figures(plain)[0] != "0"
    expect rest_shown(hiding) == expected

    // Each kind comes back in turn, and then they're all hidden again.
    for kind in DutyKind.all {
      hiding.click(kind.title)
      expect rest_shown(hiding) == expected
    }

    for kind in DutyKind.all { hiding.click(kind.title) }
    expect rest_shown(hiding) == expected
  }

  expect hiding.is_visible("No recurring duty of these kinds is in a shortfall.")
  expect figures(hiding)
    == expected_figures(expected_incidents(voyage.invent(2), Limits { weekly: 5040 }))
}

test "a port call costs the minutes that wouldn't have been short without its duties" {
  (tab, times) = (open_tab("/"), roster_times(voyage.invent(1)))
  dining = first_incidents().filter(one => one.person.role.department == :dining)
  owed = dining.map(one => minutes_owed_to(:port_call(8), one, times, Limits {}))
  hours = (owed.sum() + 30) / 60
  press_row(tab, "Dining")
  press_row(tab, "Genoa")
  expect tab.texts(css("#event-ranking [aria-pressed=true] .amount")) == ["{hours} h"]
  share = "{owed.count(minutes => minutes > 0)} of {dining.size} shortfalls"
  expect tab.is_visible("Genoa (Day 9, turnaround) cost {unbroken("{hours} h")}, in {share}.")

  amounts = tab.texts(css("#event-ranking .amount"))[..4].map(text => minutes_in(text))
  expect amounts == amounts.sorted().reversed()
}

fn first_charges() -> List<Charge> {
  cruise = voyage.invent(1)
  expected_charges(cruise.itinerary.events(), first_incidents(), cruise, Limits {})
}

fn cost_text(charges: [Charge]) -> Text {
  minutes = charges.sum(charge => charge.minutes.size)
  if minutes < 60 { "{minutes} min" } else { "{(minutes + 30) / 60} h" }
}

// Expects a row for just the events that cost anything, with the costliest first in each list.
fn expect_events_ranked(tab: BrowserTab, charges: [Charge]) {
  itinerary = voyage.invent(1).itinerary
  rows = itinerary.events()
    .map(event => (event, charges.filter(charge => charge.event == event)))
    .filter(((_, own)) => not own.is_empty())
    .sorted_by(((event, own)) => (list_of(event), -own.sum(charge => charge.minutes.size)))
  expect tab.texts(css("#event-ranking .title")) == rows.map(row => itinerary.title_of(row.0))
  expect tab.texts(css("#event-ranking small")) == rows.map(row => itinerary.detail_of(row.0))
  expect tab.texts(css("#event-ranking .amount")) == rows.map(row => cost_text(row.1))
}

table list_of(event: Event) -> Int {
  :port_call(_)    => 0
  :drill(_)        => 1
  :clock_change(_) => 2
}

test "every port call, drill and clock change is ranked by its cost, in every department" {
  set_time_limit(120s)
  (tab, charges) = (open_tab("/"), first_charges())
  for list in ["port calls", "drills", "clock changes"] {
    tab.click(css("#event-ranking .more[aria-label$='{list}']"))
  }

  expect_events_ranked(tab, charges)
  for department in Department.all {
    press_row(tab, department.title)
    expect_events_ranked(
      tab,
      charges.filter(charge => charge.one.person.role.department == department),
    )
  }
}

fn expect_lit(tab: BrowserTab, charges: [Charge]) {
  var people = List.filled(roster_times(voyage.invent(1)).size, 0)
  for minute in charges.flat_map(charge => charge.minutes) { people[minute] += 1 }
  expect people_drawn(tab, "path.lit", List.filled_by(people.size, minute => minute)) == people
}

test "picking out a port, a drill or a clock change lights up the people and minutes that it cost" {
  set_time_limit(120s)
  (tab, charges) = (open_tab("/"), first_charges())
  shown = first_incidents().size
  for (event, label) in [
    (Event.port_call(5), "Ibiza (Day 6, late sailing)"),
    (Event.drill(2), "Fire drill (Day 3, 14:30)"),
    (Event.clock_change(2), "Clocks forward (Day 3)"),
    (Event.clock_change(16), "Clocks back (Day 17)"),
  ] {
    own = charges.filter(charge => charge.event == event)
    tab.click(label)
    cost = unbroken(cost_text(own))
    expect tab.is_visible("{label} cost {cost}, in {own.size} of {shown} shortfalls.")
    expect_lit(tab, own)

    press_row(tab, "Galley")
    expect_lit(tab, own.filter(charge => charge.one.person.role.department == :galley))
    tab.click("Clear filters")
  }
}

test "picking out an event changes no figure, and ends when the voyage changes, even elsewhere" {
  set_time_limit(120s)
  tab = open_tab("/")
  before = figures(tab)
  tab.click("Fire drill (Day 3, 14:30)")
  expect figures(tab) == before and tab.count(css("path.lit")) == 1
  tab.click("Stop picking this out")
  expect tab.count(css("path.lit")) == 0

  for label in ["Fire drill (Day 3, 14:30)", "Next voyage", "Previous voyage"] { tab.click(label) }
  expect tab.count(css("path.lit")) == 0

  tab.click("Fire drill (Day 3, 14:30)")
  open_tab("/").click("Next voyage")
  expect tab.is_visible("Voyage 2: Baltic") and tab.count(css("path.lit")) == 0
}

test "a highlight doesn't come back when another tab leaves the voyage and returns" {
  (tab, other) = (open_tab("/"), open_tab("/"))
  tab.click("Fire drill (Day 3, 14:30)")
  for label in ["Next voyage", "Previous voyage"] { other.click(label) }
  expect tab.is_visible("Voyage 1: Mediterranean") and tab.count(css("path.lit")) == 0
}

test "a highlight lasts just until the voyage changes, whichever tab changes what" {
  set_time_limit(120s)
  tabs = [open_tab("/"), open_tab("/")]
  press_row(tabs[0], each("Genoa", "Dinner service"))
  (first, second) = (tabs[each(0, 1)], tabs[each(0, 1)])
  first.type("Rest in any 24 hours", "615")
  expect tabs[0].count(css("path.lit")) == 1
  first.click("Next voyage")
  expect tabs[0].count(css("path.lit")) == 0
  second.click("Previous voyage")
  expect tabs[0].count(css("path.lit")) == 0
}

test "each duty's bar is as long as its count, against the first" {
  tab = open_tab("/")
  counts = tab.texts(css("#job-ranking .amount")).filter_map(text => text.to_float())
  expect counts.size == 8
  for index, count in counts {
    width =
      percent_of(tab, css("#job-ranking > button:nth-of-type({index + 1}) .bar > span"), "width")
    expect (width - 100.0 * count / counts[0]).abs() < 0.01
  }
}

// Returns the cost in the row that's pressed, and then any remark under it.
fn pressed_row(tab: BrowserTab) -> List<Text> {
  tab.texts(css("#event-ranking [aria-pressed=true] :is(.amount, .remark)"))
}

test "a clock change's caption gives its balance, and so does its row if that's a saving" {
  tab = open_tab("/")
  tab.click("Show all 5 clock changes")
  tab.click("Clocks back (Day 19)")
  saving = "On balance it saved 111 h over the whole voyage."
  expect caption(tab) == "Clocks back (Day 19) cost 3 h, in 3 of 93 shortfalls. {saving}"
  expect pressed_row(tab) == ["3 h", saving]

  tab.click("Clocks forward (Day 3)")
  expect caption(tab).starts_with("Clocks forward (Day 3) cost 42 h, in ")
  expect caption(tab).ends_with(" shortfalls. On balance it cost 40 h over the whole voyage.")
  expect pressed_row(tab) == ["42 h"]

  // A port call on the same day has no balance.
  tab.click("Tunis (Day 19, docked port)")
  expect tab.count(css(".caption .balance")) == 0
}

test "a balance follows the department, and ignores the kind of day" {
  tab = open_tab("/")
  tab.click("Show all 5 clock changes")
  press_row(tab, "Deck")
  tab.click("Clocks forward (Day 20)")
  saving = "On balance it saved 5 h over the whole voyage."
  expect caption(tab).starts_with("Clocks forward (Day 20) cost 3 h, in ")
  expect caption(tab).ends_with(saving) and pressed_row(tab) == ["3 h", saving]

  for title in ["Guest services", "Late sailing"] { press_row(tab, title) }
  tab.click("Clocks back (Day 19)")
  expect caption(tab)
    == "Clocks back (Day 19) added nothing to these shortfalls. On balance it saved 25 h over the whole voyage."
  expect pressed_row(tab) == []
}

test "a clock change that added nothing still has a balance, on any voyage" {
  tab = open_tab("/")
  for label in ["Next voyage", "Clocks back (Day 19)"] { tab.click(label) }
  expect caption(tab)
    == "Clocks back (Day 19) added nothing to these shortfalls. On balance it saved 69 h over the whole voyage."
  for label in ["Next voyage", "Clocks forward (Day 7)"] { tab.click(label) }
  expect caption(tab)
    == "Clocks forward (Day 7) added nothing to these shortfalls. On balance it made no difference over the whole voyage."
}

test "a role's balance follows each limit as it moves" {
  (tab, cruise) = (open_tab("/"), voyage.invent(1))
  cooks = cruise.crew.filter(person => person.role == :cook)
  for title in ["Galley", "Cook"] { press_row(tab, title) }
  tab.click("Clocks back (Day 19)")
  var limits = Limits {}
  for (rule, least) in [(Rule.daily, 660), (Rule.unbroken, 480), (Rule.weekly, 5040)] {
    before = tab.texts(css(".caption .balance"))
    tab.type(rule.title, "{least}")
    limits.set(rule, least)
    expected = [as_read(balance_text(expected_balance(18, cooks, cruise, limits)))]
    expect tab.texts(css(".caption .balance")) == expected and before != expected
  }
}

test "a balance fits a phone, in the caption and in its row" {
  tab = open_tab("/")
  for label in ["Show all 5 clock changes", "Clocks back (Day 19)"] { tab.click(label) }
  for width in [320, 360, 820, 1280] {
    tab.resize(width, 800)
    boxes = ["html", ".caption", ".bar-button", ".remark"]
    expect boxes.filter(box => tab.overflows_horizontally(css(box))) == []
  }
}

fn what_would_have_helped(tab: BrowserTab, start: Str) -> List<Text> {
  open_bar(tab, start)
  lines = tab.texts(css("#causes .words"))
  tab.click("Close")
  lines
}

test "a clock change isn't charged with a shortfall that would only have other times on the clocks" {
  set_time_limit(120s)
  tab = open_voyage(8, weekly_hours: 90)
  expect what_would_have_helped(tab, "Andrés Reyes: Day 8, 00:59") == [
    "Without Oslo (Day 5, late sailing): no shortfall",
    "Without Dover (Day 2, turnaround): 15 min less",
  ]

  tab.click("Clocks forward (Day 3)")
  expect tab.texts(css(".caption p span")) == [
    "Clocks forward (Day 3) cost 137 h, in 21 of 156 shortfalls.",
    "On balance it cost 126 h over the whole voyage.",
  ]

  tab.type("Rest in any 7 days", "5280")
  expect what_would_have_helped(tab, "Marisol Alvarez: Day 8, 00:59").map(line => line.cut(':').0)
    == ["Without Dover (Day 2, turnaround)"]
  expect what_would_have_helped(tab, "Marisol Alvarez: Day 8, 17:50")
    .has("Without Clocks forward (Day 3): no shortfall")
}

test "a close-up says so if no one event would have shortened its shortfall" {
  tab = open_tab("/")
  tab.type("Unbroken daily rest", "420")
  open_bar(tab, "Carmen Kovač: Day 8, 06:59")
  expect minutes_lasted(tab) == 12 * 60 + 1 and tab.texts(css("#causes li")) == []
  expect tab.is_visible(
    "Dropping any one port call, drill or clock change wouldn't have shortened it."
  )
}
