import test_tabs { BrowserTab, css, open_tab }
import ../page {
  bar_from, figures, first_figures, listed, offer_button, offered, open_bar, open_voyage,
  open_with_plan, press_row, saved_text, unbroken, unplanned, worse_off,
}
import ../plan/cases { handing, marisols_hour }

with test_tabs

const lucias_offers: List<Text> = [
  "Mooring stations | Day 19, 05:30 to 07:00 | Arjun Horvat | 13 h 40 | Doesn't end it | Safe",
  "Bridge watch | Day 19, 00:00 to 04:00 | Arjun Horvat | 1 h 27 | Ends it | Not safe: adds 17 h 14 to their time short",
]

test "the worst shortfall has two offers, whatever is hidden, and the first shortens it" {
  set_time_limit(120s)
  tab = open_tab("/")
  tab.click("See the worst one")
  expect offered(tab, :handovers) == lucias_offers
  for label in ["Close", "Watches", "Port work", "See the worst one"] { tab.click(label) }
  expect offered(tab, :handovers) == lucias_offers

  tab.click(offer_button(:handovers, 1))
  expect tab.count(css("dialog")) == 0 and figures(tab) == ["93", "41", "1,322 h", "62"]
  expect listed(tab)
    == ["Mooring stations, Day 19, 05:30 to 07:00, from Lucia Reyes to Arjun Horvat"]
  expect tab.is_visible("Nobody is worse off than without the plan.")
  press_row(tab, "Deck")
  expect figures(tab)[2] == "198 h" and unplanned(tab)[2] == "212 h"
  open_bar(tab, "Lucia Reyes: Day 18")
  expect tab.has_text(css("#extent"), "Short of rest for {unbroken("5 h 01")},")
}

test "an offer that isn't safe leaves the colleague worse off, with a shortfall and offers" {
  set_time_limit(120s)
  tab = open_tab("/")
  tab.click("See the worst one")
  tab.click(offer_button(:handovers, 2))
  expect figures(tab)[2] == "1,334 h"
  for _ in 0..2 {
    press_row(tab, "Galley")
    expect worse_off(tab) == ["Arjun Horvat is short for 17 h 14 longer."]
  }

  open_bar(tab, "Arjun Horvat: Day 19, 02:15")
  expect offered(tab, :handovers)[0]
    .starts_with("Logs and inspections | Day 19, 12:00 to 13:30 | Ines Pereira | 5 h 45 |")
  expect tab.count(css(".duty[aria-label='Bridge watch, 00:00 to 04:00']")) == 1
}

// Returns each offer's duty, start, colleague and saving.
fn in_brief(tab: BrowserTab) -> List<Text> {
  offered(tab, :handovers).map(offer => {
    cells = offer.split_text(" | ").list()
    "{cells[0]}, {cells[1].cut_text(" to ").0}, {cells[2]}, {cells[3]}"
  })
}

test "ties go to the shorter duty, then the earlier, then by colleague, and some have no offer" {
  set_time_limit(120s)
  tab = open_tab("/")
  open_bar(tab, "Paolo Haddad")
  expect in_brief(tab) == [
    "Engine standby, Day 18, 21:00, Farah Horvat, 11 h 56",
    "Engine standby, Day 18, 21:00, Luis Lim, 11 h 56",
    "Engine alarm, Day 19, 02:00, Farah Horvat, 11 h 56",
    "Engine alarm, Day 19, 02:00, Luis Lim, 11 h 56",
  ]

  tab.click("Close")
  open_bar(tab, "Dewi Pereira: Day 12, 08:59")
  [first, second, _, _] = in_brief(tab) else panic("there aren't four")
  expect first.starts_with("Engine standby, Day 12, 06:00,") and first.ends_with(", 15 h 01")
  expect second.starts_with("Engine watch, Day 11, 20:00,") and second.ends_with(", 15 h 01")

  tab.click("Close")
  open_bar(tab, "Marisol Torres")
  expect offered(tab, :handovers) == []
    and tab.is_visible("No handover of a whole duty would shorten this shortfall and save time.")
}

test "a colleague who's short already isn't safe, even if nothing is added" {
  set_time_limit(120s)
  tab = open_tab("/")
  tab.type("Rest in any 7 days", "5400")
  open_bar(tab, "Arjun Horvat: Day 20, 20:59")
  expect offered(tab, :handovers) == [
    "Bridge watch | Day 20, 20:00 to 00:00 | Lucia Reyes | 3 h 01 | Ends it | Not safe: adds nothing, but they're short already",
  ]
}

test "a long shortfall shows all its offers at once, and the last can be chosen" {
  set_time_limit(120s)
  tab = open_tab("/")
  tab.type("Rest in any 7 days", "5400")
  open_bar(tab, "Jomar Varga: Day 8, 00:59")
  offers = offered(tab, :handovers)
  expect offers.size == 38
  cells = offers[37].split_text(" | ").list()
  tab.click(offer_button(:handovers, 38))
  expect listed(tab) == ["{cells[0]}, {cells[1]}, from Jomar Varga to {cells[2]}"]
}

test "a handover can make room for one that wasn't offered before" {
  set_time_limit(120s)
  tab = open_tab("/")
  second = "Hand over Luggage night, Day 8, 22:30 to 01:30, to Oksana Haddad"
  open_bar(tab, "Ines Alvarez: Day 9")
  expect offered(tab, :handovers).size > 0 and not tab.is_visible(second)
  tab.click("Close")
  open_bar(tab, "Oksana Haddad: Day 9")
  tab.click("Hand over Luggage night, Day 8, 22:30 to 01:30, to Dario Moreau")
  open_bar(tab, "Ines Alvarez: Day 9")
  tab.click(second)
  expect listed(tab).size == 2
}

test "another tab's change closes the close-up, and one that's not yet heard of is respected" {
  set_time_limit(120s)
  (tab, other) = (open_tab("/"), open_tab("/"))
  for one in [tab, other] { one.click("See the worst one") }
  other.click(offer_button(:handovers, 2))
  expect tab.count(css("dialog")) == 0 and listed(tab) == listed(other) and listed(tab).size == 1

  tab.click("Take back change 1")
  tab.click("See the worst one")
  taken = handing("Lucia Reyes", :mooring, 19, (530, 700), "Arjun Horvat")
  tab.store(:local, "plans", saved_text([taken]), is_heard: false)
  tab.click(offer_button(:handovers, 1))
  expect tab.is_visible("Another tab has changed the plan, so that's no longer allowed.")
  expect listed(tab).size == 1 and tab.count(css("#dropped")) == 0
}

test "the keyboard stays among the lanes, even when the handover takes its shortfall away" {
  set_time_limit(120s)
  tab = open_tab("/")
  tab.press_in(bar_from("Lucia Reyes: Day 18"), "enter")
  tab.press_in(offer_button(:handovers, 2), "enter")
  expect listed(tab).size == 1 and tab.count(css("#people:focus-within")) == 1
}

fn expect_in_sight_at_any_width(tab: BrowserTab, target: Str) {
  for width in 320..=1120 by 40 {
    tab.resize(width, 800)
    (frame, button) = (tab.bounding_box(css("dialog")), tab.bounding_box(target))
    expect button.x + button.width < frame.x + frame.width
  }
}

test "an offer's button is in sight at any width, even beside the longest words" {
  set_time_limit(120s)
  tab = open_tab("/")
  tab.type("Rest in any 7 days", "5400")
  open_bar(tab, "Arjun Horvat: Day 20, 20:59")
  expect_in_sight_at_any_width(tab, offer_button(:handovers, 1))
}

const marisols_parts: List<Text> = [
  "Luggage night | Last hour | Day 2, 00:30 to 01:30 | Dario Yilmaz | 11 h 01 | Ends it",
  "Luggage night | First two hours | Day 1, 22:30 to 00:30 | Dario Yilmaz | 11 h 01 | Ends it",
]

test "a shortfall with no whole duty to offer has two parts, whatever is hidden, and one ends it" {
  set_time_limit(120s)
  tab = open_tab("/")
  open_bar(tab, "Marisol Torres")
  expect offered(tab, :handovers) == [] and offered(tab, :parts) == marisols_parts
  expect tab.texts(css("dialog h3"))
    == ["Hand over a duty", "Hand over part of a duty", "What would have helped"]
  for label in ["Close", "Port work"] { tab.click(label) }
  open_bar(tab, "Marisol Torres")
  expect offered(tab, :parts) == marisols_parts

  tab.press_in(
    "Hand over Last hour of Luggage night, Day 2, 00:30 to 01:30, to Dario Yilmaz",
    "enter",
  )
  words = "Last hour of Luggage night, Day 2, 00:30 to 01:30, from Marisol Torres to Dario Yilmaz"
  expect tab.count(css("dialog")) == 0 and figures(tab) == ["92", "40", "1,325 h", "61"]
  expect listed(tab) == [words] and tab.is_visible("Added to the plan: {words}.")
  expect tab.is_visible("Nobody is worse off than without the plan.")
}

test "only the first five parts are offered, and some shortfalls have none" {
  set_time_limit(120s)
  tab = open_tab("/")
  open_bar(tab, "Hana Alvarez: Day 9, 09:59")
  dinner = "Dinner service | Last hour | Day 8, 22:30 to 23:30"
  breakfast = "Early breakfast | First hour | Day 9, 04:30 to 05:30"
  expect offered(tab, :parts) == [
    "{dinner} | Carmen Santos | 13 h 31 | Ends it",
    "{dinner} | Wayan Reyes | 13 h 31 | Ends it",
    "{dinner} | Kavya Zuma | 13 h 31 | Ends it",
    "{breakfast} | Carmen Santos | 13 h 31 | Ends it",
    "{breakfast} | Wayan Reyes | 13 h 31 | Ends it",
  ]

  for (start, whole_duties) in [("Nadia Bautista", 3), ("Goran Rossi: Day 9, 11:59", 0)] {
    tab.click("Close")
    open_bar(tab, start)
    expect offered(tab, :handovers).map(offer => offer.starts_with("Tour dispatch |"))
      == List.filled(whole_duties, true)
    expect offered(tab, :parts) == []
    expect tab.is_visible("No safe handover of a part would shorten this shortfall.")
  }
}

test "a remainder is offered whole and in part, and taking both parts back leaves the duty whole" {
  set_time_limit(120s)
  tab = open_tab("/")
  open_bar(tab, "Oksana Haddad: Day 9, 06:00")
  before = (offered(tab, :handovers), offered(tab, :parts))
  expect offered(tab, :parts)[1]
    == "Luggage night | Last hour | Day 9, 00:30 to 01:30 | Dario Moreau | 2 h | Doesn't end it"
  tab.click(offer_button(:parts, 2))

  open_bar(tab, "Oksana Haddad: Day 9, 07:00")
  expect tab.count(css(".duty[aria-label='Luggage night, 22:30 to 00:30']")) == 1
  expect offered(tab, :handovers)[0]
    .starts_with("Luggage night | Day 8, 22:30 to 00:30 | Dario Moreau | 16 h 49 |")
  expect offered(tab, :parts)[0]
    .starts_with("Luggage night | Last hour | Day 8, 23:30 to 00:30 | Dario Moreau | 15 h 30 |")
  tab.click(offer_button(:parts, 1))
  expect figures(tab) == ["93", "41", "1,318 h", "63"]

  tab.click("Take back change 1")
  second = "Last hour of Luggage night, Day 8, 23:30 to 00:30, from Oksana Haddad to Dario Moreau"
  expect listed(tab).size == 2
    and tab.texts(css("#refusal"))
      == ["This can't be taken back, since change 2 wouldn't then be allowed: {second}."]
  for number in [2, 1] { tab.click("Take back change {number}") }
  expect listed(tab) == [] and figures(tab) == first_figures
  open_bar(tab, "Oksana Haddad: Day 9, 06:00")
  expect (offered(tab, :handovers), offered(tab, :parts)) == before
}

test "pieces that come back to one person stay apart, and each is offered whole" {
  set_time_limit(120s)
  back = handing("Dario Yilmaz", :luggage, 2, (30, 130), "Marisol Torres")
  tab = open_with_plan([marisols_hour(), back])
  expect listed(tab).size == 2 and figures(tab) == first_figures
  open_bar(tab, "Marisol Torres")
  for times in ["22:30 to 00:30", "00:30 to 01:30"] {
    expect tab.count(css(".duty[aria-label='Luggage night, {times}']")) == 1
  }

  expect offered(tab, :handovers) == [
    "Luggage night | Day 2, 00:30 to 01:30 | Dario Yilmaz | 11 h 01 | Ends it | Safe",
    "Luggage night | Day 1, 22:30 to 00:30 | Dario Yilmaz | 11 h 01 | Ends it | Safe",
  ]
  expect offered(tab, :parts) == []
}

test "a part that another tab has just made impossible is refused" {
  set_time_limit(120s)
  tab = open_tab("/")
  open_bar(tab, "Marisol Torres")
  tab.store(:local, "plans", saved_text([marisols_hour()]), is_heard: false)
  tab.click(offer_button(:parts, 2))
  expect tab.is_visible("Another tab has changed the plan, so that's no longer allowed.")
  expect listed(tab).size == 1 and figures(tab) == ["92", "40", "1,325 h", "61"]
}

test "a part's button is in sight at any width" {
  set_time_limit(120s)
  tab = open_tab("/")
  open_bar(tab, "Oksana Haddad: Day 9, 06:00")
  expect_in_sight_at_any_width(tab, offer_button(:parts, 1))
}

test "a duty that runs over the voyage's end isn't offered" {
  set_time_limit(120s)
  tab = open_voyage(12, weekly_hours: 88)
  expect figures(tab) == ["151", "38", "3,260 h", "118"]
  open_bar(tab, "Sanjay Tan: Day 15, 15:00")
  expect offered(tab, :handovers).size == 16
    and offered(tab, :handovers).all(offer => offer.contains("| Not safe"))
}

test "a duty that runs over the voyage's start isn't offered" {
  set_time_limit(120s)
  tab = open_voyage(2, weekly_hours: 90)
  open_bar(tab, "Wayan Silva: Day 8, 00:59")
  expect offered(tab, :handovers).size == 27
  expect not offered(tab, :handovers)
    .any(offer => offer.starts_with("Security patrol | Day 1, 00:00 to 04:00"))
}

test "a duty that begins just at the voyage's start, or finishes just at its end, is offered" {
  set_time_limit(120s)
  (number, bar, start) = each(
    (1, "Thandi Alvarez: Day 8, 00:59", "Day 1, 00:00 to 04:00 | Dewi Varga | 3 h 40"),
    (3, "Nadia Bautista: Day 21, 23:10", "Day 21, 20:00 to 24:00 | Rafael Bautista | 50 min"),
  )
  tab = open_voyage(number, weekly_hours: 90)
  open_bar(tab, bar)
  expect offered(tab, :handovers)
    .any(it => it.starts_with("Engine watch | {start} |") and it.ends_with("| Safe"))
}
