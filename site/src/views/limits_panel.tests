import test_tabs { BrowserTab, css, open_tab }
import ../findings/selection { Group }
import ../model { expected_figures, expected_incidents }
import ../page { figures, first_incidents, press_row }
import ../ship/crew { Department }
import ../ship/voyage

with test_tabs

fn figures_under(limits: Limits) -> List<Text> {
  expected_figures(expected_incidents(voyage.invent(1), limits))
}

test "each slider changes its own limit, and they're kept until they're reset" {
  tab = open_tab("/")
  expect tab.is_disabled("Reset limits")
  tab.type("Rest in any 24 hours", "645")
  expect figures(tab) == figures_under(Limits { daily: 645 })
  tab.type("Rest in any 7 days", "5040")
  tab.type("Unbroken daily rest", "300")
  tab.reload()
  expect tab.texts(css("#limits strong")) == ["10 h 45", "84 h", "5 h"]
  expect figures(tab) == figures_under(Limits { daily: 645, weekly: 5040, unbroken: 300 })

  tab.click("Reset limits")
  expect figures(tab) == expected_figures(first_incidents())
  expect tab.value("Rest in any 24 hours") == "600"
}

test "a limit that the galley can never meet makes one long incident for each of them" {
  tab = open_tab("/")
  tab.type("Rest in any 24 hours", "960")
  expect figures(tab) == figures_under(Limits { daily: 960 })
  press_row(tab, "Galley")
  expect figures(tab)[..2] == ["13", "13"]
}

test "two tabs that each change a limit keep both changes" {
  (first, second) = (open_tab("/"), open_tab("/"))
  first.type("Rest in any 24 hours", "660")
  second.type("Unbroken daily rest", "420")
  expect first.texts(css("#limits strong")) == ["11 h", "77 h", "7 h"]
}

test "saved limits that make no sense give way to the usual ones" {
  tab = open_tab("/")
  tab.store(:local, "settings", `{"voyage_number":1,"limits":{"daily":-5}}`)
  tab.reload()
  expect tab.texts(css("#limits strong")) == ["10 h", "77 h", "6 h"]
}

fn is_in_sight(tab: BrowserTab, target: Str, height: Int) -> Bool {
  box = tab.bounding_box(target)
  column = tab.bounding_box(css(".controls"))
  box.y >= max(0.0, column.y) and box.y + box.height <= min(F64(height), column.y + column.height)
}

// Turns the wheel over the controls, as someone would who has just pressed one, until the slider is
// in sight or the timeline's plot begins to go. Returns whether both are then wholly in sight.
fn can_reach(tab: BrowserTab, rule: Rule, height: Int) -> Bool {
  for _ in 0..15 {
    plot = tab.bounding_box(css("#headcount"))
    if plot.y < 0.0 { return false }
    if is_in_sight(tab, rule.title, height) and plot.y + plot.height <= F64(height) { return true }
    tab.scroll_by(css(".controls"), 0.0, 100.0)
  }

  false
}

test "with Galley pressed on a laptop, each limit can be dragged with the timeline in sight" {
  set_time_limit(120s)
  tab = open_tab("/")
  tab.resize(1440, 900)
  press_row(tab, "Galley")
  expect figures(tab) == ["22", "7", "435 h", "11"]
  for rule in Rule.all { expect can_reach(tab, rule, 900) }

  // The slider runs from 2 to 10 hours.
  slider = tab.bounding_box("Unbroken daily rest")
  tab.point_at("Unbroken daily rest", slider.width / 2.0, slider.height / 2.0)
  tab.pointer_down()
  tab.point_at("Unbroken daily rest", slider.width * 0.615, slider.height / 2.0)
  tab.pointer_up()
  expect tab.value("Unbroken daily rest") == "420" and figures(tab) == ["32", "8", "766 h", "21"]
  expect tab.bounding_box("Unbroken daily rest") == slider and can_reach(tab, :unbroken, 900)
}

test "Tab brings each limit into sight, and leaves the timeline where it is" {
  set_time_limit(120s)
  tab = open_tab("/")
  tab.resize(1440, 900)
  press_row(tab, "Galley")
  plot = tab.bounding_box(css("#headcount"))
  tab.focus(css("#day-filter button:last-child"))
  for rule in Rule.all {
    tab.press("tab")
    expect tab.is_focused(rule.title) and is_in_sight(tab, rule.title, 900)
    expect tab.bounding_box(css("#headcount")) == plot
  }
}

// These are windows, so they leave out the browser's own bars.
const laptops: List<(Int, Int)> = [(1280, 550), (1024, 640), (1440, 900), (1920, 960)]

test "each limit can be reached on any laptop, whichever department or role is pressed" {
  set_time_limit(480s)
  (width, height) = each(laptops)
  tab = open_tab("/")
  tab.resize(width, height)
  for department in Department.all {
    group = Group.department(department)
    for chosen in [group] + group.subgroups() {
      press_row(tab, chosen.title())
      for target in [".controls", ".masthead"] { tab.scroll_by(css(target), 0.0, -2000.0) }
      expect Rule.all.filter(rule => not can_reach(tab, rule, height)) == []
    }
  }
}
