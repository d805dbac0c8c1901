import test_tabs { BrowserTab, css, open_tab, wait }
import ../model { expected_balance, expected_figures, expected_incidents }
import ../page {
  as_read, figures, first_figures, listed, offer_button, open_bar, open_voyage, open_with_plan,
  press_row, saved_text, unplanned,
}
import ../plan/cases { drill_at, handing, luggage_plan, marisols_hour, old_suggestions }
import ../plan/changes { DutyName }
import ../plan/plan_model { planned }
import ../rules/limits { Limits }
import ../ship/voyage
import ./format { balance_text }

with test_tabs

const luggage_words: List<Text> = [
  "Fire drill, Day 18, moved from 14:30 to 08:00",
  "Luggage night, Day 8, 22:30 to 01:30, from Oksana Haddad to Dario Moreau",
  "Luggage night, Day 8, 22:30 to 01:30, from Ines Alvarez to Oksana Haddad",
]

fn figures_with(changes: [Change]) -> List<Text> {
  cruise = planned(voyage.invent(1), changes) else panic("the plan is allowed")
  expected_figures(expected_incidents(cruise, Limits {}))
}

test "a change can be taken back unless a later one needs it, which is then named" {
  set_time_limit(120s)
  tab = open_with_plan(luggage_plan())
  tab.click("Take back change 2")
  expect tab.texts(css("#refusal"))
    == ["This can't be taken back, since change 3 wouldn't then be allowed: {luggage_words[2]}."]
  expect listed(tab) == luggage_words and figures(tab) == figures_with(luggage_plan())

  tab.click("Take back change 1")
  expect listed(tab) == luggage_words[1..] and figures(tab) == figures_with(luggage_plan()[1..])
  expect tab.count(css("#refusal")) == 0
  for number in [2, 1] { tab.press_in("Take back change {number}", "enter") }
  expect listed(tab) == [] and figures(tab) == first_figures and tab.is_focused(css("#plan"))
}

// The pointer stays where it is for the second click, whatever has come under it.
fn click_twice(tab: BrowserTab, target: Str, gap: Duration) {
  tab.hover(target)
  for pause in [gap, 0ms] {
    tab.pointer_down()
    tab.pointer_up()
    wait(pause)
  }
}

// So does the finger, give or take a few pixels.
fn tap_twice(tab: BrowserTab, target: Str) {
  tab.hover(target)
  (page, button) = (tab.bounding_box(css("body")), tab.bounding_box(target))
  for inset in [10.0, 14.0] {
    tab.finger_down(css("body"), button.x - page.x + inset, button.y - page.y + inset)
    tab.finger_up()
    wait(150ms)
  }
}

test "a double-click on the first of two changes leaves the second" {
  set_time_limit(120s)
  tab = open_tab("/")
  tab.resize(each(1440, 390), 900)
  for start in ["Marisol Torres", "Hana Alvarez: Day 9, 09:59"] {
    open_bar(tab, start)
    tab.click(offer_button(:parts, 1))
  }

  hanas = listed(tab)[1]
  expect figures(tab) == ["91", "40", "1,311 h", "60"]
  click_twice(tab, "Take back change 1", each(80ms, 200ms))
  expect listed(tab) == [hanas]
  tab.reload()
  expect listed(tab) == [hanas] and figures(tab) == ["92", "41", "1,322 h", "61"]
}

test "in a long plan, a double-click takes back one change, and a click a second later another" {
  set_time_limit(120s)
  tab = open_tab("/")
  expect press_suggest(tab) == "Added 33 handovers for all crew."
  tab.reload()
  tab.double_click("Take back change 1")
  expect listed(tab).size == 32 and figures(tab) == ["72", "32", "909 h", "51"]
  wait(1s)
  tab.click("Take back change 1")
  expect listed(tab).size == 31 and figures(tab) == ["73", "32", "937 h", "51"]
}

// Some of these need an earlier one, and one of them comes twice.
fn mixed_plan() -> List<Change> {
  there = handing("Lucia Reyes", :mooring, 19, (530, 700), "Arjun Horvat")
  back = handing("Arjun Horvat", :mooring, 19, (530, 700), "Lucia Reyes")
  [marisols_hour(), there, back, there] + luggage_plan() + [drill_at(3, 900)]
}

type Press = click | double_click | slow_double_click | tap | double_tap | enter | space

fn press(tab: BrowserTab, how: Press, target: Str) {
  match how {
    :click => tab.click(target)
    :double_click => tab.double_click(target)
    :slow_double_click => click_twice(tab, target, 400ms)
    :tap => tab.tap(target)
    :double_tap => tap_twice(tab, target)
    :enter | :space => tab.press_in(target, how.name)
  }
}

test "however a change's button is pressed, it goes unless it's needed, and all the others stay" {
  set_time_limit(480s)
  how = each(Press.all)
  tab = open_with_plan(mixed_plan())
  for index in 0..mixed_plan().size {
    others = mixed_plan()[..index] + mixed_plan()[index + 1..]
    is_needed = planned(voyage.invent(1), others) is none
    tab.store(:local, "plans", saved_text(mixed_plan()))
    wait(1s)
    press(tab, how, "Take back change {index + 1}")
    expect tab.stored(:local, "plans") == saved_text(if is_needed { mixed_plan() } else { others })
    expect tab.count(css("#refusal")) == if is_needed { 1 } else { 0 }
  }
}

test "separate presses in one place take back one each, and the keyboard stays there" {
  set_time_limit(120s)
  tab = open_with_plan(luggage_plan() + [drill_at(3, 900), marisols_hour(), drill_at(6, 900)])
  before = listed(tab)
  click_twice(tab, "Take back change 3", 600ms)
  expect listed(tab) == before[..2] + before[4..]

  tab.focus("Take back change 2")
  for key in ["enter", "space"] { tab.press(key) }
  expect listed(tab) == [before[0], before[5]] and tab.is_focused("Take back change 2")
}

test "a double-click on a drill's time moves it there, though the page shifts under the pointer" {
  set_time_limit(120s)
  tab = open_tab("/")
  tab.resize(each(1440, 390), 900)
  tab.click("Fire drill (Day 18, 14:30)")
  click_twice(tab, css(".time", showing: "16:00"), 200ms)
  expect listed(tab) == ["Fire drill, Day 18, moved from 14:30 to 16:00"]
}

test "clearing asks first, and other tabs follow" {
  set_time_limit(120s)
  (tab, other) = (open_with_plan(luggage_plan()), open_tab("/"))
  for label in ["Clear plan", "Keep it"] { tab.click(label) }
  expect listed(tab) == luggage_words and listed(other) == luggage_words

  other.click("Take back change 2")
  for label in ["Clear plan", "Clear it"] { tab.click(label) }
  expect listed(tab) == [] and figures(tab) == first_figures and tab.is_focused(css("#plan"))
  expect listed(other) == [] and figures(other) == first_figures
  tab.reload()
  expect listed(tab) == []
}

test "a refusal goes when the plan or the voyage changes, in any tab" {
  set_time_limit(120s)
  (tab, other) = (open_with_plan(luggage_plan()), open_tab("/"))
  tab.click("Take back change 2")
  sailor = [tab, other][each(0, 1)]
  for label in ["Next voyage", "Previous voyage"] { sailor.click(label) }
  expect tab.count(css("#refusal")) == 0
  tab.click("Take back change 2")
  other.click("Take back change 3")
  expect listed(tab) == luggage_words[..2] and tab.count(css("#refusal")) == 0
}

test "a tab that hasn't yet heard of another's change loses none of it" {
  set_time_limit(120s)
  tab = open_with_plan(luggage_plan())
  tab.store(:local, "plans", saved_text(luggage_plan() + [drill_at(3, 900)]), is_heard: false)
  tab.click("Take back change 3")
  expect listed(tab) == luggage_words[..2] + ["Fire drill, Day 3, moved from 14:30 to 09:00"]

  // The first row is now another change, which nobody asked to take back.
  tab.store(:local, "plans", saved_text(luggage_plan()[1..2]), is_heard: false)
  tab.click("Take back change 1")
  expect listed(tab) == luggage_words[1..2]
}

test "saved changes that aren't allowed are dropped, and the page says so" {
  set_time_limit(120s)
  stranger = handing("Lucia Reyes", :mooring, 19, (530, 700), "Dario Moreau")
  tab = open_with_plan([luggage_plan()[2], drill_at(3, 700), stranger] + luggage_plan()[..2])
  expect tab.texts(css("#dropped p")) == ["3 saved changes weren't allowed, so they were dropped."]
  expect listed(tab) == luggage_words[..2] and figures(tab) == figures_with(luggage_plan()[..2])

  tab.click("Dismiss")
  tab.reload()
  expect listed(tab) == luggage_words[..2] and tab.count(css("#dropped")) == 0
  tab.store(:local, "plans", saved_text([stranger]))
  expect tab.texts(css("#dropped p")) == ["1 saved change wasn't allowed, so it was dropped."]
}

test "saved plans that can't be read are dropped too, and the limits stay" {
  set_time_limit(120s)
  tab = open_tab("/")
  tab.type("Unbroken daily rest", "300")
  tab.store(:local, "plans", `{"by_voyage":[[1,[{"swap":3}]]]}`)
  tab.reload()
  expect tab.is_visible("The saved plans couldn't be read, so they were dropped.")
  tab.click("Dismiss")
  expect tab.count(css("#dropped")) == 0 and tab.value("Unbroken daily rest") == "300"
}

test "a plan follows the limits, and is kept for its own voyage across reloads and tabs" {
  set_time_limit(120s)
  tab = open_with_plan([drill_at(18, 800)])
  tab.type("Rest in any 24 hours", "660")
  tab.reload()
  for one in [tab, open_tab("/")] {
    expect figures(one) == ["137", "50", "2,350 h", "66"]
    expect unplanned(one) == ["140", "50", "2,435 h", "63"]
    expect page.worse_off(one)
      == ["Thandi Alvarez is short for 1 h longer.", "Goran Putra is short for 30 min longer."]
  }

  tab.click("Next voyage")
  expect listed(tab) == [] and unplanned(tab) == [] and tab.count(css("#dropped, #worse-off")) == 0
  tab.click("Previous voyage")
  expect listed(tab) == luggage_words[..1] and figures(tab)[0] == "137"
}

test "a part is listed in words, follows the limits, and is kept across reloads and tabs" {
  set_time_limit(120s)
  tab = open_with_plan([marisols_hour()])
  tab.type("Rest in any 24 hours", "660")
  tab.reload()
  for one in [tab, open_tab("/")] {
    expect listed(one)
      == ["Last hour of Luggage night, Day 2, 00:30 to 01:30, from Marisol Torres to Dario Yilmaz"]
    expect figures(one) == ["139", "49", "2,414 h", "62"]
    expect unplanned(one) == ["140", "50", "2,435 h", "63"]
  }
}

test "pieces that are cut in the repeated hour are saved, listed and counted by real hours" {
  set_time_limit(120s)
  first =
    handing("Lucia Reyes", :bridge_watch, 19, (0, 400), "Arjun Horvat", part: :first_two_hours)
  :handover(whole) = first else panic("it's one")
  remainder = DutyName { ..whole.duty, from: whole.duty.from + 119, from_again: 1 }
  both: List<Change> = [first, :handover(Handover { ..whole, duty: remainder, part: :first_hour })]
  tab = open_with_plan(both)
  people = "from Lucia Reyes to Arjun Horvat"
  expect listed(tab) == [
    "First two hours of Bridge watch, Day 19, 00:00 to 01:00 again, {people}",
    "First hour of Bridge watch, Day 19, 01:00 again to 02:00, {people}",
  ]
  expect figures(tab) == figures_with(both)

  cruise = planned(voyage.invent(1), both) else panic("the plan is allowed")
  tab.click("Clocks back (Day 19)")
  expect tab.texts(css(".caption .balance"))
    == [as_read(balance_text(expected_balance(18, cruise.crew, cruise, Limits {})))]
}

test "a plan that was saved before there were parts opens as it did" {
  set_time_limit(120s)
  tab = open_tab("/")
  drill = `{"drill_move":{"day":17,"starts":480}}`
  duty = `"duty":{"job":"luggage","from":11430,"to":11610}`
  handovers = `{"handover":{"giver":43,"taker":47,`
    + duty
    + `}},{"handover":{"giver":45,"taker":43,`
    + duty
    + `}}`
  tab.store(:local, "plans", `{"by_voyage":[[1,[` + drill + "," + handovers + "]]]}")
  tab.reload()
  expect listed(tab) == luggage_words and tab.count(css("#dropped")) == 0
  expect figures(tab) == figures_with(luggage_plan())
}

test "a saved part that its duty doesn't have is dropped" {
  set_time_limit(120s)
  too_long = handing("Lucia Reyes", :mooring, 19, (530, 700), "Arjun Horvat", part: :last_two_hours)
  tab = open_with_plan([too_long, marisols_hour()])
  expect tab.texts(css("#dropped p")) == ["1 saved change wasn't allowed, so it was dropped."]
  expect figures(tab) == figures_with([marisols_hour()])
}

test "the figures without the plan are those that a page with none shows, under the same filters" {
  set_time_limit(120s)
  (tab, plain) = (open_with_plan(luggage_plan()), open_tab("/", browser: "another"))
  for title in ["Late sailing", "Dining", "Waiter", "Turnaround"] {
    for one in [tab, plain] { press_row(one, title) }
    expect unplanned(tab) == figures(plain) and unplanned(plain) == []
  }
}

// Returns what the page says that it did.
fn press_suggest(tab: BrowserTab) -> Text {
  tab.click("Suggest handovers")
  wait(1s)
  tab.texts(css("#suggested"))[0]
}

test "suggesting adds every safe handover, and says how many, even none" {
  set_time_limit(120s)
  tab = open_tab("/")
  expect press_suggest(tab) == "Added 33 handovers for all crew." and listed(tab).size == 33
  expect listed(tab)[0]
    == "Early breakfast, Day 10, 05:30 to 08:00, from Thandi Sharma to Hana Alvarez"
  expect figures(tab) == ["71", "32", "830 h", "51"] and unplanned(tab) == first_figures
  expect tab.is_visible("Nobody is worse off than without the plan.")
  expect press_suggest(tab) == "Added no handovers for all crew, since no safe one was left."
  expect listed(tab).size == 33 and tab.is_focused("Suggest handovers")
}

test "a duty that runs over the voyage's end isn't suggested, and a saved handover of it is dropped" {
  set_time_limit(120s)
  tab = open_voyage(12, weekly_hours: 88)
  expect press_suggest(tab) == "Added 17 handovers for all crew."
  suggested = listed(tab)
  expect figures(tab) == ["130", "35", "2,687 h", "109"] and tab.count(css("#dropped")) == 0

  tab.store(:local, "plans", saved_text(old_suggestions(), number: 12))
  tab.reload()
  expect listed(tab) == suggested and figures(tab) == ["130", "35", "2,687 h", "109"]
  expect tab.texts(css("#dropped p")) == ["1 saved change wasn't allowed, so it was dropped."]
}

test "suggesting divides nothing, even after a part" {
  set_time_limit(120s)
  tab = open_with_plan([marisols_hour()])
  expect press_suggest(tab) == "Added 33 handovers for all crew."
  expect figures(tab) == ["70", "31", "819 h", "50"]
  expect listed(tab).size == 34 and listed(tab).count(words => words.contains(" of ")) == 1
}

test "suggesting follows the department, and ignores the kind of day" {
  set_time_limit(120s)
  (tab, at_sea) = (open_tab("/"), open_tab("/", browser: "another"))
  press_row(at_sea, "Sea day")
  for one in [tab, at_sea] {
    press_row(one, "Housekeeping")
    expect press_suggest(one) == "Added 6 handovers for Housekeeping."
  }

  expect listed(at_sea) == listed(tab) and listed(tab).size == 6
  expect (figures(tab)[0], figures(tab)[2]) == ("4", "55 h")
  expect (unplanned(tab)[0], unplanned(tab)[2]) == ("10", "158 h")
}

// Returns all that's said or drawn about the rosters.
fn findings(tab: BrowserTab) -> List<Text> {
  panels = [".figures", ".controls", "#timeline", "#fragments", "#event-ranking", "#job-ranking"]
  panels.flat_map(selector => tab.texts(css(selector)))
    + [tab.attribute(css(".layer.tone-guests"), "d") else panic("it has no path")]
}

test "a plan that's been cleared leaves the page as it was" {
  set_time_limit(120s)
  tab = open_tab("/")
  before = findings(tab)
  tab.store(:local, "plans", saved_text(luggage_plan()))
  _ = press_suggest(tab)
  expect findings(tab).all(text => not before.has(text))
  for label in ["Clear plan", "Clear it"] { tab.click(label) }
  expect findings(tab) == before and tab.is_visible("Suggest handovers")
}

test "a long plan and a drill's times fit a phone, a tablet and a laptop" {
  set_time_limit(240s)
  tab = open_with_plan(luggage_plan())
  _ = press_suggest(tab)
  for label in ["Take back change 2", "Fire drill (Day 18, 08:00)"] { tab.click(label) }
  for width in [320, 360, 820, 1024, 1280] {
    tab.resize(width, 800)
    boxes = ["html", "#plan", "#changes", "#refusal", ".unplanned", ".time"]
    expect boxes.filter(box => tab.overflows_horizontally(css(box))) == []
  }
}

test "on a laptop, a long plan leaves no blank above the people who were short" {
  set_time_limit(120s)
  tab = open_tab("/")
  expect press_suggest(tab) == "Added 33 handovers for all crew."
  for width in [1280, 1440, 1920] {
    tab.resize(width, 900)
    usual = gap_between(tab, "#timeline", "#fragments")
    expect usual > 0.0 and (gap_between(tab, "#fragments", "#people") - usual).abs() < 0.5
    expect not tab.bounding_box(css("#people")).overlaps(tab.bounding_box(css(".rankings")))
  }
}

fn gap_between(tab: BrowserTab, upper: Str, lower: Str) -> F64 {
  above = tab.bounding_box(css(upper))
  tab.bounding_box(css(lower)).y - (above.y + above.height)
}
