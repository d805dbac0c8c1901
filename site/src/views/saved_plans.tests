// Keeping plans across reloads and tabs, and opening those that were saved earlier.
import test_tabs { css, open_tab }
import ../model { expected_balance }
import ../page {
  as_read, choose_time, figures, figures_with, listed, open_with_plan, press_suggest, saved_text,
  unplanned,
}
import ../plan/cases { drill_at, handing, luggage_plan, luggage_words, marisols_hour }
import ../plan/changes { Change, DutyName, Handover }
import ../plan/plan_model { planned }
import ../rules/calendar { RosterTime }
import ../rules/limits { Limits }
import ../ship/voyage
import ./format { balance_text }

with test_tabs

test "a plan follows the limits, and is kept for its own voyage across reloads and tabs" {
  set_time_limit(120s)
  tab = open_with_plan([drill_at(18, 800)])
  tab.type("Rest in any 24 hours", "660")
  tab.reload()
  for one in [tab, open_tab("/")] {
    expect figures(one) == ["137", "50", "2,350 h", "66"]
    expect unplanned(one) == ["140", "50", "2,435 h", "63"]
    expect page.worse_off(one)
      == ["Thandi Alvarez is short for 1 h longer.", "Goran Putra is short for 30 min longer."]
  }

  tab.click("Next voyage")
  expect listed(tab) == [] and unplanned(tab) == [] and tab.count(css("#dropped, #worse-off")) == 0
  tab.click("Previous voyage")
  expect listed(tab) == luggage_words[..1] and figures(tab)[0] == "137"
}

test "suggesting and clearing on one voyage leave another voyage's plan alone" {
  set_time_limit(120s)
  tab = open_tab("/")
  expect press_suggest(tab) == "Added 33 handovers for all crew."
  first = listed(tab)
  tab.click("Next voyage")
  expect press_suggest(tab) == "Added 15 handovers for all crew."
  expect figures(tab) == ["67", "29", "853 h", "36"]
  for label in ["Clear plan", "Clear it"] { tab.click(label) }
  expect figures(tab) == ["76", "31", "1,025 h", "41"]

  tab.reload()
  tab.click("Previous voyage")
  expect listed(tab) == first and first.size == 33 and figures(tab) == ["71", "32", "830 h", "51"]
}

test "a part is listed in words, follows the limits, and is kept across reloads and tabs" {
  set_time_limit(120s)
  tab = open_with_plan([marisols_hour()])
  tab.type("Rest in any 24 hours", "660")
  tab.reload()
  for one in [tab, open_tab("/")] {
    expect listed(one)
      == ["Last hour of Luggage night, Day 2, 00:30 to 01:30, from Marisol Torres to Dario Yilmaz"]
    expect figures(one) == ["139", "49", "2,414 h", "62"]
    expect unplanned(one) == ["140", "50", "2,435 h", "63"]
  }
}

const repeated_hour_words: List<Text> = [
  "First two hours of Bridge watch, Day 19, 00:00 to 01:00 again, from Lucia Reyes to Arjun Horvat",
  "First hour of Bridge watch, Day 19, 01:00 again to 02:00, from Lucia Reyes to Arjun Horvat",
]

test "pieces that are cut in the repeated hour are saved, listed and counted by real hours" {
  set_time_limit(120s)
  first =
    handing("Lucia Reyes", :bridge_watch, 19, (0, 400), "Arjun Horvat", part: :first_two_hours)
  :handover(whole) = first else panic("it's one")
  cut = RosterTime { minute: whole.duty.from.minute + 119, again: 1 }
  remainder = DutyName { ..whole.duty, from: cut }
  both: List<Change> = [first, :handover(Handover { ..whole, duty: remainder, part: :first_hour })]
  tab = open_with_plan(both)
  expect listed(tab) == repeated_hour_words and figures(tab) == figures_with(both)

  cruise = planned(voyage.invent(1), both) else panic("the plan is allowed")
  tab.click("Clocks back (Day 19)")
  expect tab.texts(css(".caption .balance"))
    == [as_read(balance_text(expected_balance(18, cruise.crew, cruise, Limits {})))]
}

// Browsers hold this very text, so it's written out, and not made by the code that reads it.
const saved_in_repeated_hour: Text = `{"by_voyage":[[1,[{"handover":{"giver":0,"taker":2,"duty":`
  + `{"job":"bridge_watch","from":25920,"to":26160,"from_again":0,"to_again":0},`
  + `"part":"first_two_hours"}},{"handover":{"giver":0,"taker":2,"duty":`
  + `{"job":"bridge_watch","from":26039,"to":26160,"from_again":1,"to_again":0},`
  + `"part":"first_hour"}}]]]}`

test "pieces that are cut in the repeated hour open from their saved text, and are saved as it" {
  set_time_limit(120s)
  tab = open_tab("/")
  tab.store(:local, "plans", saved_in_repeated_hour)
  tab.reload()
  expect listed(tab) == repeated_hour_words and tab.count(css("#dropped")) == 0
  tab.click("Take back change 1")
  expect tab.texts(css("#refusal")) == [
    "This can't be taken back, since change 2 wouldn't then be allowed: {repeated_hour_words[1]}.",
  ]

  // Moving a drill there and back makes the page write the plan for itself.
  tab.click("Fire drill (Day 18, 14:30)")
  choose_time(tab, "08:00")
  expect tab.stored(:local, "plans") != saved_in_repeated_hour
  choose_time(tab, "14:30")
  expect tab.stored(:local, "plans") == saved_in_repeated_hour
}

test "a tab that hasn't yet heard of another's change loses none of it" {
  set_time_limit(120s)
  tab = open_with_plan(luggage_plan())
  tab.store(:local, "plans", saved_text(luggage_plan() + [drill_at(3, 900)]), is_heard: false)
  tab.click("Take back change 3")
  expect listed(tab) == luggage_words[..2] + ["Fire drill, Day 3, moved from 14:30 to 09:00"]

  // The first row is now another change, which nobody asked to take back.
  tab.store(:local, "plans", saved_text(luggage_plan()[1..2]), is_heard: false)
  tab.click("Take back change 1")
  expect listed(tab) == luggage_words[1..2]
}

test "a plan that was saved before there were parts opens as it did" {
  set_time_limit(120s)
  tab = open_tab("/")
  drill = `{"drill_move":{"day":17,"starts":480}}`
  duty = `"duty":{"job":"luggage","from":11430,"to":11610}`
  handovers = `{"handover":{"giver":43,"taker":47,`
    + duty
    + `}},{"handover":{"giver":45,"taker":43,`
    + duty
    + `}}`
  tab.store(:local, "plans", `{"by_voyage":[[1,[` + drill + "," + handovers + "]]]}")
  tab.reload()
  expect listed(tab) == luggage_words and tab.count(css("#dropped")) == 0
  expect figures(tab) == figures_with(luggage_plan())
}

test "saved changes that aren't allowed are dropped, and the page says so" {
  set_time_limit(120s)
  stranger = handing("Lucia Reyes", :mooring, 19, (530, 700), "Dario Moreau")
  tab = open_with_plan([luggage_plan()[2], drill_at(3, 700), stranger] + luggage_plan()[..2])
  expect tab.texts(css("#dropped p")) == ["3 saved changes weren't allowed, so they were dropped."]
  expect listed(tab) == luggage_words[..2] and figures(tab) == figures_with(luggage_plan()[..2])

  tab.click("Dismiss")
  tab.reload()
  expect listed(tab) == luggage_words[..2] and tab.count(css("#dropped")) == 0
  tab.store(:local, "plans", saved_text([stranger]))
  expect tab.texts(css("#dropped p")) == ["1 saved change wasn't allowed, so it was dropped."]
}

test "the page says that a change was dropped, even after a reload, until the plan changes" {
  set_time_limit(120s)
  tab = open_with_plan([drill_at(18, 700)])
  for _ in 0..2 {
    expect tab.texts(css("#dropped p")) == ["1 saved change wasn't allowed, so it was dropped."]
    tab.reload()
  }

  tab.click("Fire drill (Day 18, 14:30)")
  choose_time(tab, "08:00")
  for _ in 0..2 {
    expect tab.count(css("#dropped")) == 0 and listed(tab) == luggage_words[..1]
    expect figures(tab) == ["85", "40", "1,271 h", "56"]
    tab.reload()
  }
}

test "a saved part that its duty doesn't have is dropped" {
  set_time_limit(120s)
  too_long = handing("Lucia Reyes", :mooring, 19, (530, 700), "Arjun Horvat", part: :last_two_hours)
  tab = open_with_plan([too_long, marisols_hour()])
  expect tab.texts(css("#dropped p")) == ["1 saved change wasn't allowed, so it was dropped."]
  expect figures(tab) == figures_with([marisols_hour()])
}

test "saved plans that can't be read are dropped too, and the limits stay" {
  set_time_limit(120s)
  tab = open_tab("/")
  tab.type("Unbroken daily rest", "300")
  tab.store(:local, "plans", `{"by_voyage":[[1,[{"swap":3}]]]}`)
  tab.reload()
  expect tab.is_visible("The saved plans couldn't be read, so they were dropped.")
  tab.click("Dismiss")
  expect tab.count(css("#dropped")) == 0 and tab.value("Unbroken daily rest") == "300"
}
