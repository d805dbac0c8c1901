import test_tabs { BoundingBox, css, open_tab, role }
import ../model { broken_limits, expected_incidents, minutes_owed_to, work_minutes, roster_times }
import ../page {
  bar_for, bar_from, figures, first_incidents, minutes_in, minutes_lasted, moment_at, open_voyage,
  percent_of, press_row,
}
import ../rules/limits { Limits }
import ../ship/voyage

with test_tabs

test "each shortfall has one bar, in its person's lane and at its own time" {
  (tab, times) = (open_tab("/"), roster_times(voyage.invent(1)))
  expect tab.count(css(".incident")) == first_incidents().size
  deck = first_incidents().filter(one => one.person.role.department == :deck)
  press_row(tab, "Deck")
  short_crew = voyage.invent(1).crew.filter(person => deck.any(one => one.person.id == person.id))
  expect tab.texts(css(".lanes .name")) == short_crew.map(person => person.name)
  for one in deck {
    box = css(".placed:has(> [aria-label='{bar_for(one, times)}'])")
    expect (percent_of(tab, box, "left") * F64(times.size) / 100.0 - F64(one.from)).abs() < 0.5
    expect (percent_of(tab, box, "width") * F64(times.size) / 100.0 - F64(one.to - one.from)).abs()
      < 0.5
  }
}

test "the table lists shortfalls in order, and sorts lengths as numbers" {
  (tab, times) = (open_tab("/"), roster_times(voyage.invent(1)))
  deck = first_incidents().filter(one => one.person.role.department == :deck)
  press_row(tab, "Deck")
  tab.click("As a table")
  expect tab.texts(css("tbody .row-link")) == deck.map(one => one.person.name)
  expect tab.texts(css("tbody td:nth-child(3)")) == deck.map(one => moment_at(one.from, times))
  verdicts = tab.texts(css("tbody td:nth-child(6)"))
  expect verdicts.map(text => text == "Missed") == deck.map(one => one.is_missed_by_daily_totals)

  tab.click(role(:button, "Lasted"))
  lengths = tab.texts(css("tbody td:nth-child(4)")).map(text => minutes_in(text))
  expect lengths == deck.map(one => one.to - one.from).sorted()

  tab.type("Search by name or role", "security")
  expect tab.count(css("tbody .row-link")) == deck.count(one => one.person.role == :guard)
  tab.click(css("tbody .row-link"))
  expect tab.count(css("dialog")) == 1
}

test "the table says that daily totals missed 62 shortfalls, and caught 31" {
  tab = open_tab("/")
  tab.click("As a table")
  expect tab.texts(css("thead th:nth-child(6)")) == ["Daily totals"]
  var verdicts = tab.texts(css("tbody td:nth-child(6)"))
  while not tab.is_disabled("Next page") {
    tab.click("Next page")
    verdicts.append(tab.texts(css("tbody td:nth-child(6)")))
  }

  expect verdicts.sorted() == List<Text>.filled(31, "Caught") + List<Text>.filled(62, "Missed")
}

test "on a phone, a verdict has room beside it for its column's name" {
  tab = open_tab("/")
  tab.click("As a table")
  tab.resize(360, 800)

  // The name is drawn by a style, so a test can only measure the space that it's given.
  cell = "tbody tr:first-child td:nth-child(6)"
  expect tab.bounding_box(css("{cell} span")).x - tab.bounding_box(css(cell)).x >= 80.0
}

test "a shortfall opens, says what would have helped, and closes" {
  set_time_limit(120s)
  (tab, times) = (open_tab("/"), roster_times(voyage.invent(1)))
  one = first_incidents().first_where(it => it.person.role == :steward) else panic("none")
  expect minutes_owed_to(:port_call(1), one, times, Limits {}) == one.to - one.from
  tab.click(bar_for(one, times))
  expect minutes_lasted(tab) == one.to - one.from
  expect tab.texts(css("#causes .words"))[0] == "Without Lisbon (Day 2, turnaround): no shortfall"
  tab.press("escape")
  expect tab.count(css("dialog")) == 0

  tab.click(bar_for(one, times))
  open_tab("/").click("Next voyage")
  expect tab.count(css("dialog")) == 0
}

test "with no shortfalls, the page says so and still charts the rest" {
  tab = open_tab("/")
  tab.type("Rest in any 24 hours", "360")
  tab.type("Rest in any 7 days", "3360")
  tab.type("Unbroken daily rest", "120")
  press_row(tab, "Engine")
  expect figures(tab) == ["0", "0", "0 h", "0"]
  expect tab.is_visible("Nobody here fell short. Try another filter, or a stricter limit.")
  expect tab.count(css("#event-ranking .nothing")) == 3 and tab.count(css(".day-bar")) == 21
}

test "the table names every limit that a shortfall broke" {
  (tab, times) = (open_tab("/"), roster_times(voyage.invent(1)))
  press_row(tab, "Galley")
  tab.click("As a table")
  galley = first_incidents().filter(one => one.person.role.department == :galley)
  expect tab.texts(css("tbody td:nth-child(5)")) == galley.map(one => {
    broken = broken_limits(work_minutes(one.person.duties, times), Limits {})[one.from..one.to]
    var names = List<Text>()
    if broken.any(flags => flags.0) { names.push("24 hours") }
    if broken.any(flags => flags.1) { names.push("7 days") }
    if broken.any(flags => flags.2) { names.push("Unbroken") }
    names.join(", ")
  })
}

test "picking out a port leaves lit the shortfalls that it added to, and each says by how much" {
  (tab, times) = (open_tab("/"), roster_times(voyage.invent(1)))
  galley = first_incidents().filter(one => one.person.role.department == :galley)
  owed = galley.map(one => (one, minutes_owed_to(:port_call(5), one, times, Limits {})))
  press_row(tab, "Galley")
  press_row(tab, "Ibiza")
  for (one, minutes) in owed {
    expect tab.count(css(".dimmed[aria-label='{bar_for(one, times)}']"))
      == if minutes == 0 { 1 } else { 0 }
  }

  (longest, minutes) = owed.max_by(((one, _)) => one.to - one.from) else panic("none")
  tab.click(bar_for(longest, times))
  line = tab.texts(css("#causes .words")).first_where(text => text.contains("Ibiza")) else ""
  expect minutes_in(line.cut(':').1 else "") == minutes
}

test "the table's last column is in sight on a laptop, even when every limit is broken" {
  set_time_limit(120s)
  tab = open_tab("/")
  tab.click("As a table")
  tab.type("Search by name or role", "Thandi Sharma")
  expect tab.is_visible("24 hours, 7 days, Unbroken")
  for width in [1250, 1280, 1366, 1440] {
    tab.resize(width, 900)
    (frame, table) = (tab.bounding_box(css("#people")), tab.bounding_box(css("#people table")))
    expect table.x + table.width < frame.x + frame.width
  }
}

test "pressing the middle of a brief shortfall opens it, and not the next" {
  set_time_limit(240s)
  (number, width, brief, next, lengths) = each(
    (2, 1440, "Jomar Cruz: Day 16, 07:25", "Jomar Cruz: Day 16, 09:59", [39, 786]),
    (2, 1280, "Jomar Cruz: Day 16, 07:25", "Jomar Cruz: Day 16, 09:59", [39, 786]),
    (2, 390, "Jomar Cruz: Day 16, 07:25", "Jomar Cruz: Day 16, 09:59", [39, 786]),
    (1, 390, "Thandi Sharma: Day 14, 10:55", "Thandi Sharma: Day 14, 17:50", [239, 2209]),
  )
  tab = open_voyage(number)
  tab.resize(width, 900)
  for index, start in [brief, next] {
    bar = bar_from(start)
    box = tab.bounding_box(bar)
    if width < 400 {
      tab.finger_down(bar, box.width / 2.0, box.height / 2.0)
      tab.finger_up()
    } else {
      tab.point_at(bar, box.width / 2.0, box.height / 2.0)
      tab.pointer_down()
      tab.pointer_up()
    }

    expect minutes_lasted(tab) == lengths[index]
    tab.click("Close")
  }
}

fn with_margin(box: BoundingBox, pixels: F64) -> BoundingBox {
  BoundingBox {
    x: box.x - pixels,
    y: box.y - pixels,
    width: box.width + 2.0 * pixels,
    height: box.height + 2.0 * pixels,
  }
}

test "at any width, every bar stands clear of the others, and a narrow one's middle is its own" {
  set_time_limit(480s)
  (number, weekly_hours) = each((1, 77), (2, 88), (3, 90))
  (tab, cruise) = (open_voyage(number, weekly_hours: weekly_hours), voyage.invent(number))
  (expected, times) =
    (expected_incidents(cruise, Limits { weekly: weekly_hours * 60 }), roster_times(cruise))
  for width in [320, 390, 660, 1280, 1440] {
    tab.resize(width, 900)
    boxes = tab.bounding_boxes(css(".incident"))
    expect boxes.size == expected.size and boxes.all(box => box.width >= 4.0 and box.height >= 12.0)
    expect boxes.filter(box => boxes.count(other => with_margin(box, 2.5).overlaps(other)) > 1)
      == []

    // Only the narrowest screens scroll the chart, and on the others no bar is cut off.
    if width >= 390 and width != 660 {
      expect not tab.overflows_horizontally(css("#people .chart"))
    }

    if width != 390 and width != 1440 { continue }
    for one in expected.filter(it => it.to - it.from < 180) {
      bar = bar_from("{one.person.name}: {moment_at(one.from, times)}")
      box = tab.bounding_box(bar)

      // This fails if anything else is at that point.
      tab.point_at(bar, box.width / 2.0, box.height / 2.0)
    }
  }
}
