// Helpers for the page's tests.
import json
import test_tabs { BrowserTab, css, open_blank_tab, wait }
import ./model { Expected, expected_figures, expected_incidents, roster_times }
import ./plan/changes { Change }
import ./plan/plan_model { planned }
import ./rules/limits { Limits }
import ./ship/voyage

// Returns what the model expects of the first voyage under the usual limits.
pub fn first_incidents() -> List<Expected> { expected_incidents(voyage.invent(1), Limits {}) }

pub fn press_row(tab: BrowserTab, title: Str) { tab.click(css(".bar-button .title", text: title)) }

// Moves the drill that is picked out.
pub fn choose_time(tab: BrowserTab, time: Str) { tab.click(css(".time strong", text: time)) }

pub fn figures(tab: BrowserTab) -> List<Text> { tab.texts(css(".figure")) }

// These are the first voyage's figures, under the usual limits and with no plan.
pub const first_figures: List<Text> = ["93", "41", "1,336 h", "62"]

pub fn caption(tab: BrowserTab) -> Text { tab.texts(css(".caption p"))[0] }

// Finds a shortfall's bar by how its label begins, as in "Hana Alvarez: Day 9".
pub fn bar_from(start: Str) -> Text { css(".incident[aria-label^='{start}']") }

pub fn open_bar(tab: BrowserTab, start: Str) { tab.click(bar_from(start)) }

// Returns how many minutes the open close-up says that its shortfall lasted.
pub fn minutes_lasted(tab: BrowserTab) -> Int {
  minutes_in(tab.texts(css("#extent"))[0].cut(',').0)
}

// A close-up's two tables of offers. Each is named for its section's id.
pub type OfferList = handovers | parts

// Returns each offer's cells, apart from its button.
pub fn offered(tab: BrowserTab, list: OfferList) -> List<Text> {
  tab.texts(css("#{list.name} tbody td")).chunks(7).map(cells => cells[..6].join(" | "))
}

// `place` counts from 1.
pub fn offer_button(list: OfferList, place: Int) -> Text {
  css("#{list.name} tbody tr:nth-child({place}) button")
}

// Reads a layer of the timeline back as the number of people at each of these minutes.
pub fn people_drawn(tab: BrowserTab, selector: Str, minutes: [Int]) -> List<Int> {
  path = tab.attribute(css(selector), "d") else panic("there's no such layer")
  numbers = path.words().list().filter_map(word => word.replace("H", "").replace("V", "").to_int())
  top = numbers[0]
  minutes.map(minute => {
    var height = top
    for at in 1..numbers.size by 2 {
      if numbers[at] <= minute { height = numbers[at + 1] }
    }

    top - height
  })
}

// Returns the minutes on each side of every start and end, which pin down a whole headcount.
pub fn turning_points(expected: [Expected]) -> List<Int> {
  expected.flat_map(one => [one.from - 1, one.from, one.to - 1, one.to])
}

pub fn people_expected(expected: [Expected], minutes: [Int]) -> List<Int> {
  minutes.map(minute => expected.count(one => one.from <= minute < one.to))
}

// Returns a length as the page writes it, with spaces at which no line can break.
pub fn unbroken(length: Str) -> Text { length.replace(" ", "\u{a0}") }

// Returns text as `texts` reads it back, with plain spaces for those.
pub fn as_read(text: Str) -> Text { text.replace("\u{a0}", " ") }

// Reads a length such as "9 h 05" back as minutes.
pub fn minutes_in(text: Str) -> Int {
  numbers = as_read(text).replace(",", "").words().list().filter_map(word => word.to_int())
  if text.ends_with("min") { numbers[0] } else { numbers[0] * 60 + numbers[1..].sum() }
}

// Reads one of an element's styles, such as its width, as a percentage.
pub fn percent_of(tab: BrowserTab, target: Str, property: Str) -> F64 {
  style = tab.attribute(target, "style") else panic("it has no style")
  (_, some(after)) = style.cut_text("{property}:") else panic("it has no {property}")
  after.cut('%').0.trim().to_float() else panic("its {property} isn't a number")
}

// Writes a real minute as the page should. It's wrong in the hour that the clocks repeat.
pub fn moment_at(minute: Int, times: [Int]) -> Text {
  time = times[minute]
  "Day {time / 1440 + 1}, {(time % 1440 / 60).zero_pad(2)}:{(time % 60).zero_pad(2)}"
}

// Returns the label of an incident's bar.
pub fn bar_for(one: Expected, times: [Int]) -> Text {
  "{one.person.name}: {moment_at(one.from, times)} to {moment_at(one.to, times)}"
}

// Returns the label of the first voyage's longest incident, which breaks all three limits.
pub fn longest_bar() -> Text {
  longest = first_incidents().max_by(one => one.to - one.from) else panic("there are none")
  bar_for(longest, roster_times(voyage.invent(1)))
}

// Opens the page on this voyage, with this weekly limit.
pub fn open_voyage(number: Int, weekly_hours: Int = 77) -> BrowserTab {
  tab = open_blank_tab()
  limits = json.encode(Limits { weekly: weekly_hours * 60 })
  tab.store(:local, "settings", "\{\"voyage_number\":{number},\"limits\":{limits}}")
  tab.visit("/")
  tab
}

pub fn saved_text(changes: [Change], number: Int = 1) -> Text {
  "\{\"by_voyage\":[[{number},{json.encode(changes)}]]}"
}

// Opens the page with these changes saved as the first voyage's plan.
pub fn open_with_plan(changes: [Change]) -> BrowserTab {
  tab = open_blank_tab()
  tab.store(:local, "plans", saved_text(changes))
  tab.visit("/")
  tab
}

pub fn listed(tab: BrowserTab) -> List<Text> { tab.texts(css("#changes .change")) }

pub fn unplanned(tab: BrowserTab) -> List<Text> { tab.texts(css(".unplanned strong")) }

pub fn worse_off(tab: BrowserTab) -> List<Text> { tab.texts(css("#worse-off li")) }

// Returns what the model expects of the first voyage with this plan, under the usual limits.
pub fn figures_with(changes: [Change]) -> List<Text> {
  cruise = planned(voyage.invent(1), changes) else panic("the plan is allowed")
  expected_figures(expected_incidents(cruise, Limits {}))
}

// Returns what the page says that it did.
pub fn press_suggest(tab: BrowserTab) -> Text {
  tab.click("Suggest handovers")
  wait(1s)
  tab.texts(css("#suggested"))[0]
}

// The pointer stays where it is for the second click, whatever has come under it.
pub fn click_twice(tab: BrowserTab, target: Str, gap: Duration) {
  tab.hover(target)
  for pause in [gap, 0ms] {
    tab.pointer_down()
    tab.pointer_up()
    wait(pause)
  }
}
