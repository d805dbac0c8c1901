import test_tabs { css, open_tab }
import ../model { expected_figures, expected_incidents }
import ../page { figures, first_incidents, press_row }
import ../ship/voyage

with test_tabs

fn figures_under(limits: Limits) -> List<Text> {
  expected_figures(expected_incidents(voyage.invent(1), limits))
}

test "each slider changes its own limit, and they're kept until they're reset" {
  tab = open_tab("/")
  expect tab.is_disabled("Reset limits")
  tab.type("Rest in any 24 hours", "645")
  expect figures(tab) == figures_under(Limits { daily: 645 })
  tab.type("Rest in any 7 days", "5040")
  tab.type("Unbroken daily rest", "300")
  tab.reload()
  expect tab.texts(css("#limits strong")) == ["10 h 45", "84 h", "5 h"]
  expect figures(tab) == figures_under(Limits { daily: 645, weekly: 5040, unbroken: 300 })

  tab.click("Reset limits")
  expect figures(tab) == expected_figures(first_incidents())
  expect tab.value("Rest in any 24 hours") == "600"
}

test "a limit that the galley can never meet makes one long incident for each of them" {
  tab = open_tab("/")
  tab.type("Rest in any 24 hours", "960")
  expect figures(tab) == figures_under(Limits { daily: 960 })
  press_row(tab, "Galley")
  expect figures(tab)[..2] == ["13", "13"]
}

test "two tabs that each change a limit keep both changes" {
  (first, second) = (open_tab("/"), open_tab("/"))
  first.type("Rest in any 24 hours", "660")
  second.type("Unbroken daily rest", "420")
  expect first.texts(css("#limits strong")) == ["11 h", "77 h", "7 h"]
}

test "saved limits that make no sense give way to the usual ones" {
  tab = open_tab("/")
  tab.store(:local, "settings", `{"voyage_number":1,"limits":{"daily":-5}}`)
  tab.reload()
  expect tab.texts(css("#limits strong")) == ["10 h", "77 h", "6 h"]
}
