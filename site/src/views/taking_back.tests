// Taking changes out of a plan, one at a time or all at once.
import test_tabs { BrowserTab, css, open_tab, wait }
import ../page {
  click_twice, figures, figures_with, first_figures, listed, offer_button, open_bar, open_with_plan,
  press_suggest, saved_text,
}
import ../plan/cases { drill_at, handing, luggage_plan, luggage_words, marisols_hour }
import ../plan/changes { Change }
import ../plan/plan_model { planned }
import ../ship/voyage

with test_tabs

test "a change can be taken back unless a later one needs it, which is then named" {
  set_time_limit(120s)
  tab = open_with_plan(luggage_plan())
  tab.click("Take back change 2")
  expect tab.texts(css("#refusal"))
    == ["This can't be taken back, since change 3 wouldn't then be allowed: {luggage_words[2]}."]
  expect listed(tab) == luggage_words and figures(tab) == figures_with(luggage_plan())

  tab.click("Take back change 1")
  expect listed(tab) == luggage_words[1..] and figures(tab) == figures_with(luggage_plan()[1..])
  expect tab.count(css("#refusal")) == 0
  for number in [2, 1] { tab.press_in("Take back change {number}", "enter") }
  expect listed(tab) == [] and figures(tab) == first_figures and tab.is_focused(css("#plan"))
}

test "a refusal goes when the plan or the voyage changes, in any tab" {
  set_time_limit(120s)
  (tab, other) = (open_with_plan(luggage_plan()), open_tab("/"))
  tab.click("Take back change 2")
  sailor = [tab, other][each(0, 1)]
  for label in ["Next voyage", "Previous voyage"] { sailor.click(label) }
  expect tab.count(css("#refusal")) == 0
  tab.click("Take back change 2")
  other.click("Take back change 3")
  expect listed(tab) == luggage_words[..2] and tab.count(css("#refusal")) == 0
}

test "clearing asks first, and other tabs follow" {
  set_time_limit(120s)
  (tab, other) = (open_with_plan(luggage_plan()), open_tab("/"))
  for label in ["Clear plan", "Keep it"] { tab.click(label) }
  expect listed(tab) == luggage_words and listed(other) == luggage_words

  other.click("Take back change 2")
  for label in ["Clear plan", "Clear it"] { tab.click(label) }
  expect listed(tab) == [] and figures(tab) == first_figures and tab.is_focused(css("#plan"))
  expect listed(other) == [] and figures(other) == first_figures
  tab.reload()
  expect listed(tab) == []
}

// Returns all that's said or drawn about the rosters.
fn findings(tab: BrowserTab) -> List<Text> {
  panels = [".figures", ".controls", "#timeline", "#fragments", "#event-ranking", "#job-ranking"]
  panels.flat_map(selector => tab.texts(css(selector)))
    + [tab.attribute(css(".layer.tone-guests"), "d") else panic("it has no path")]
}

test "a plan that's been cleared leaves the page as it was" {
  set_time_limit(120s)
  tab = open_tab("/")
  before = findings(tab)
  tab.store(:local, "plans", saved_text(luggage_plan()))
  _ = press_suggest(tab)
  expect findings(tab).all(text => not before.has(text))
  for label in ["Clear plan", "Clear it"] { tab.click(label) }
  expect findings(tab) == before and tab.is_visible("Suggest handovers")
}

// The finger stays where it is for the second tap, give or take a few pixels.
fn tap_twice(tab: BrowserTab, target: Str) {
  tab.hover(target)
  (page, button) = (tab.bounding_box(css("body")), tab.bounding_box(target))
  for inset in [10.0, 14.0] {
    tab.finger_down(css("body"), button.x - page.x + inset, button.y - page.y + inset)
    tab.finger_up()
    wait(150ms)
  }
}

test "a double-click on the first of two changes leaves the second" {
  set_time_limit(120s)
  tab = open_tab("/")
  tab.resize(each(1440, 390), 900)
  for start in ["Marisol Torres", "Hana Alvarez: Day 9, 09:59"] {
    open_bar(tab, start)
    tab.click(offer_button(:parts, 1))
  }

  hanas = listed(tab)[1]
  expect figures(tab) == ["91", "40", "1,311 h", "60"]
  click_twice(tab, "Take back change 1", each(80ms, 200ms))
  expect listed(tab) == [hanas]
  tab.reload()
  expect listed(tab) == [hanas] and figures(tab) == ["92", "41", "1,322 h", "61"]
}

test "in a long plan, a double-click takes back one change, and a click a second later another" {
  set_time_limit(120s)
  tab = open_tab("/")
  expect press_suggest(tab) == "Added 33 handovers for all crew."
  tab.reload()
  tab.double_click("Take back change 1")
  expect listed(tab).size == 32 and figures(tab) == ["72", "32", "909 h", "51"]
  wait(1s)
  tab.click("Take back change 1")
  expect listed(tab).size == 31 and figures(tab) == ["73", "32", "937 h", "51"]
}

// Some of these need an earlier one, and one of them comes twice.
fn mixed_plan() -> List<Change> {
  there = handing("Lucia Reyes", :mooring, 19, (530, 700), "Arjun Horvat")
  back = handing("Arjun Horvat", :mooring, 19, (530, 700), "Lucia Reyes")
  [marisols_hour(), there, back, there] + luggage_plan() + [drill_at(3, 900)]
}

type Press = click | double_click | slow_double_click | tap | double_tap | enter | space

fn press(tab: BrowserTab, how: Press, target: Str) {
  match how {
    :click => tab.click(target)
    :double_click => tab.double_click(target)
    :slow_double_click => click_twice(tab, target, 400ms)
    :tap => tab.tap(target)
    :double_tap => tap_twice(tab, target)
    :enter | :space => tab.press_in(target, how.name)
  }
}

test "however a change's button is pressed, it goes unless it's needed, and all the others stay" {
  set_time_limit(480s)
  how = each(Press.all)
  tab = open_with_plan(mixed_plan())
  for index in 0..mixed_plan().size {
    others = mixed_plan()[..index] + mixed_plan()[index + 1..]
    is_needed = planned(voyage.invent(1), others) is none
    tab.store(:local, "plans", saved_text(mixed_plan()))
    wait(1s)
    press(tab, how, "Take back change {index + 1}")
    expect tab.stored(:local, "plans") == saved_text(if is_needed { mixed_plan() } else { others })
    expect tab.count(css("#refusal")) == if is_needed { 1 } else { 0 }
  }
}

test "separate presses in one place take back one each, and the keyboard stays there" {
  set_time_limit(120s)
  tab = open_with_plan(luggage_plan() + [drill_at(3, 900), marisols_hour(), drill_at(6, 900)])
  before = listed(tab)
  click_twice(tab, "Take back change 3", 600ms)
  expect listed(tab) == before[..2] + before[4..]

  tab.focus("Take back change 2")
  for key in ["enter", "space"] { tab.press(key) }
  expect listed(tab) == [before[0], before[5]] and tab.is_focused("Take back change 2")
}
