import test_tabs { css, open_tab }
import ../model { Expected, expected_charges, expected_figures, minutes_owed_to, roster_times }
import ../page {
  figures, first_incidents, people_drawn, people_expected, press_row, turning_points,
}
import ../rules/limits { Limits }
import ../ship/crew { Department, Role }
import ../ship/routes { DayKind }
import ../ship/voyage

with test_tabs

test "each department shows its count, and the timeline stacks them" {
  (tab, all) = (open_tab("/"), first_incidents())
  counts = Department.all.map(one => "{all.count(it => it.person.role.department == one)}")
  expect tab.texts(css("#crew-filter .amount")) == counts

  minutes = turning_points(all)
  on_deck = all.filter(one => one.person.role.department == :deck)
  expect people_drawn(tab, ".layer.tone-deck", minutes) == people_expected(on_deck, minutes)
  expect people_drawn(tab, ".layer.tone-guests", minutes) == people_expected(all, minutes)
}

test "a department and then a role reshape the page, and pressing again steps back out" {
  (tab, all) = (open_tab("/"), first_incidents())
  galley = all.filter(one => one.person.role.department == :galley)
  cooks = all.filter(one => one.person.role == :cook)
  minutes = turning_points(all)

  press_row(tab, "Galley")
  expect figures(tab) == expected_figures(galley) and tab.is_visible("of 13")
  expect people_drawn(tab, ".layer.shade-2", minutes) == people_expected(galley, minutes)
  press_row(tab, "Cook")
  expect figures(tab) == expected_figures(cooks) and tab.is_visible("Cook · Whole voyage")
  expect people_drawn(tab, ".layer", minutes) == people_expected(cooks, minutes)
  press_row(tab, "Cook")
  expect figures(tab) == expected_figures(galley)
  press_row(tab, "Galley")
  expect figures(tab) == expected_figures(all) and not tab.is_visible("Cook")
}

test "late sailings are charged with the mornings after them" {
  (tab, all) = (open_tab("/"), first_incidents())
  times = roster_times(voyage.invent(1))
  late_days = [5, 13, 17]
  late = all.filter(one => {
    one.person.role.department == :guests and late_days.any(day => {
      one.day == day or minutes_owed_to(:port_call(day), one, times, Limits {}) > 0
    })
  })

  expect late.any(one => not late_days.has(one.day))
  press_row(tab, "Guest services")
  expect tab.texts(css("#day-filter .amount"))[3] == "{late.size}"
  press_row(tab, "Late sailing")
  expect figures(tab) == expected_figures(late) and tab.is_visible("Guest services · Late sailing")
  expect people_drawn(tab, ".layer.shade-1", turning_points(all))
    == people_expected(late, turning_points(all))

  tab.click("Clear filters")
  expect figures(tab) == expected_figures(all) and not tab.is_visible("Clear filters")
}

// Counts each person once at each of these minutes, however many incidents they have.
fn people_short(expected: [Expected], minutes: [Int]) -> List<Int> {
  minutes.map(
    minute => Set.of(
      expected.filter(one => one.from <= minute < one.to).map(one => one.person.id)
    ).size
  )
}

test "every department on every kind of day has the model's figures, and stacks its roles" {
  set_time_limit(120s)
  (tab, all, cruise) = (open_tab("/"), first_incidents(), voyage.invent(1))
  ports = cruise.itinerary.events().filter(event => event is :port_call(_))
  charges = expected_charges(ports, all, cruise, Limits {})
  minutes = turning_points(all)
  for kind in DayKind.all {
    on_kind = all.filter(one => {
      days =
        charges.filter(charge => charge.one == one).map(charge => charge.event.day()) + [one.day]
      days.any(day => cruise.itinerary.plans[day].kind == kind)
    })

    press_row(tab, kind.title)
    for department in Department.all {
      press_row(tab, department.title)
      shown = on_kind.filter(one => one.person.role.department == department)
      expect figures(tab) == expected_figures(shown)

      roles = Role.all.filter(role => role.department == department)
      for shade in 0..roles.size {
        // A taller layer has to be drawn first, or it would cover those under it.
        expect tab.count(css(".layer.shade-{shade}:nth-of-type({roles.size - shade})")) == 1
        stacked = shown.filter(one => roles[..shade + 1].has(one.person.role))
        expect people_drawn(tab, ".layer.shade-{shade}", minutes) == people_short(stacked, minutes)
      }
    }
  }
}

test "the timeline's scale is that of its drawing, and has room for the peak" {
  (tab, all) = (open_tab("/"), first_incidents())
  marks = tab.texts(css("#timeline .scale span")).filter_map(text => text.to_int())
  top = marks.max() else panic("there's no scale")
  expect tab.attribute(css("#headcount svg"), "viewBox")
    == "0 0 {roster_times(voyage.invent(1)).size} {top}"
  expect people_expected(all, turning_points(all)).all(count => count <= top)
}
