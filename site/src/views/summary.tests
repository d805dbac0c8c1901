import test_tabs { open_tab }
import ../page { figures, open_with_plan, press_row, unplanned }
import ../plan/cases { luggage_plan }

with test_tabs

test "the figures without the plan are those that a page with none shows, under the same filters" {
  set_time_limit(120s)
  (tab, plain) = (open_with_plan(luggage_plan()), open_tab("/", browser: "another"))
  for title in ["Late sailing", "Dining", "Waiter", "Turnaround"] {
    for one in [tab, plain] { press_row(one, title) }
    expect unplanned(tab) == figures(plain) and unplanned(plain) == []
  }
}
