// What "Suggest handovers" adds to the plan, and says about it.
import test_tabs { BrowserTab, css, open_tab }
import ../page {
  figures, first_figures, listed, open_voyage, open_with_plan, press_row, press_suggest, saved_text,
  unplanned,
}
import ../plan/cases { marisols_hour, plan_past_the_end }
import ../ship/voyage

with test_tabs

test "suggesting adds every safe handover, and says how many, even none" {
  set_time_limit(120s)
  tab = open_tab("/")
  expect press_suggest(tab) == "Added 33 handovers for all crew." and listed(tab).size == 33
  expect listed(tab)[0]
    == "Early breakfast, Day 10, 05:30 to 08:00, from Thandi Sharma to Hana Alvarez"
  expect figures(tab) == ["71", "32", "830 h", "51"] and unplanned(tab) == first_figures
  expect tab.is_visible("Nobody is worse off than without the plan.")
  expect press_suggest(tab) == "Added no handovers for all crew, since no safe one was left."
  expect listed(tab).size == 33 and tab.is_focused("Suggest handovers")
}

// Returns the rows of a ranking, each as its title, any detail and its figure.
fn rows_of(tab: BrowserTab, ranking: Str) -> List<Text> {
  (words, amounts) = (tab.texts(css("{ranking} .words")), tab.texts(css("{ranking} .amount")))
  List.filled_by(words.size, index => "{words[index]}: {amounts[index]}")
}

test "both rankings follow the suggested handovers" {
  set_time_limit(120s)
  tab = open_tab("/")
  expect press_suggest(tab) == "Added 33 handovers for all crew."
  expect rows_of(tab, "#event-ranking")[..6] == [
    "Piraeus Day 16, turnaround: 177 h",
    "Lisbon Day 2, turnaround: 149 h",
    "Genoa Day 9, turnaround: 135 h",
    "Ibiza Day 6, late sailing: 114 h",
    "Fire drill Day 18, 14:30: 57 h",
    "Lifeboat drill Day 6, 10:30: 55 h",
  ]
  expect rows_of(tab, "#job-ranking")[..3]
    == ["Dinner service: 31", "Early breakfast: 29", "Lunch service: 26"]
}

test "a duty that runs over the voyage's end isn't suggested, and a saved handover of it is dropped" {
  set_time_limit(120s)
  tab = open_voyage(12, weekly_hours: 88)
  expect press_suggest(tab) == "Added 17 handovers for all crew."
  suggested = listed(tab)
  expect figures(tab) == ["130", "35", "2,687 h", "109"] and tab.count(css("#dropped")) == 0

  tab.store(:local, "plans", saved_text(plan_past_the_end(), number: 12))
  tab.reload()
  expect listed(tab) == suggested and figures(tab) == ["130", "35", "2,687 h", "109"]
  expect tab.texts(css("#dropped p")) == ["1 saved change wasn't allowed, so it was dropped."]
}

test "suggesting divides nothing, even after a part" {
  set_time_limit(120s)
  tab = open_with_plan([marisols_hour()])
  expect press_suggest(tab) == "Added 33 handovers for all crew."
  expect figures(tab) == ["70", "31", "819 h", "50"]
  expect listed(tab).size == 34 and listed(tab).count(words => words.contains(" of ")) == 1
}

test "suggesting follows the department, and ignores the kind of day" {
  set_time_limit(120s)
  (tab, at_sea) = (open_tab("/"), open_tab("/", browser: "another"))
  press_row(at_sea, "Sea day")
  for one in [tab, at_sea] {
    press_row(one, "Housekeeping")
    expect press_suggest(one) == "Added 6 handovers for Housekeeping."
  }

  expect listed(at_sea) == listed(tab) and listed(tab).size == 6
  expect (figures(tab)[0], figures(tab)[2]) == ("4", "55 h")
  expect (unplanned(tab)[0], unplanned(tab)[2]) == ("10", "158 h")
}
