# Crew Rest at Sea

A dashboard for a cruise ship's crew manager. It invents a three-week voyage for a crew of sixty,
checks everyone's rest over every rolling day and week, and shows which port calls, drills and clock
changes erode it. Many of the shortfalls that it finds would pass on a sheet of daily totals.

- **Press a department, a role or a kind of day** to reshape the timeline, the chart of how rest was
  broken up, and both rankings. Press it again to step back.
- **Press a port, a drill, a clock change or a duty** to pick out its share of the timeline.
- **Press a shortfall,** or "See the worst one", and slide the window along that person's roster.
- **Move the company's limits,** or go on to the next voyage. The browser remembers both.

It's written in Stet, whose pages are experimental. It has no server, and has only been tried in
Chromium. The rosters are made up, and it isn't a test of legal compliance.

    stet run --watch    # serves it at http://127.0.0.1:8080, with Node 22.15 or later
    stet test           # runs the tests, some of them in Chromium
    stet prove          # proves the claims
    stet release        # writes the site to site/dist

## The rules that it keeps

1. **Rest is real elapsed minutes,** whatever the ship's clocks did.
2. **Overlapping duties count once.**
3. **One continuous shortfall is one incident,** however many windows, midnights or limits it spans.
4. **Hiding a kind of duty never turns that time into rest.** It leaves the ranking, and is drawn
   hatched in a roster. No figure changes.

The brief leaves these open, so they're this page's own choices:

- There are three limits: rest in any 24 hours, rest in any 168 hours, and one unbroken rest in any
  24 hours. They start at 10, 77 and 6 hours. Rest that's exactly at a limit is enough.
- A window ends at every minute, and is only judged if all of it is within the voyage. So the first
  daily check is at the end of day 1, and the first weekly one at the end of day 7.
- An unbroken rest counts in full for any window that touches it. Otherwise a window that ended at
  03:00 would cut two good nights in half. Time outside the voyage doesn't count toward one.
- Clocks change at 02:00. A rostered time that's skipped means the moment of the change, and one
  that comes twice means the first. The page writes the second as "01:30 again".
- A shortfall counts for the kind of day on which it began, and for that of any port call that caused
  some of it, since a late night is paid for next morning. So the kinds' counts can overlap.
- A duty appears in a shortfall if it was worked in any window that fell short. It recurs if it's
  begun on more than one day.
- An event's cost is how much the shortfalls shrink when the roster is checked again without its
  duties, or with the clocks left alone. Two events can each be charged with the same hours. Any rest
  that an event gives back elsewhere isn't set against its cost.

## What's proved

For any list of duties in real minutes, in any order and with any overlaps, and for any limits:

- A person's incidents cover exactly the minutes at which a window breaks a limit, where rest is
  defined by counting the minutes that are in no duty. No two of their incidents overlap or touch.
- More work never hides a shortfall, and someone with no duties never has one.
- The rest that's worked out for one span of time, or for each minute of a rolling total, equals
  that count.

And also:

- Days follow one another with no gap, and last 23, 24 or 25 hours as their clock change says. Within
  a day, a rostered time becomes the first real minute at which the clocks show it or later.
- Hiding kinds of duty leaves every duty's time in the roster as it was.
- The ranking of duties is in order, and has each recurring duty that isn't hidden and is in some
  incident, with the number of incidents that list it. Which duties recur, and which an incident
  lists, are only tested.

The proofs are about calls that return. They don't rule out a panic.

## What's only tested

Everything else: inventing the voyage, finding the day that a rostered time is in, gathering the
crew's incidents, the filters, each shortfall's worst window, the calendar-day comparison, the events'
costs, the chart of broken rest, saving, and all that's drawn. That the filters never reach the rest
check is a matter of how the code is wired, which a page test checks.

The findings are tested on a five-day voyage that was worked out by hand. The page tests read back the
figures, lists and drawings, and compare them with a slow model that counts a minute at a time and
shares no code with the rules (site/src/model.tests).

## The code

| In site/src | |
|-|-|
| rules/ | Spans of time, the ship's calendar, and the rest check. Start with shortfalls.stet |
| ship/ | The invented routes, crew and rosters |
| findings/ | Incidents, their causes, and the sums and rankings over them |
| dashboard.stet | The page's state |
| app.stet, views/ | What's drawn |

The page uses Stet's look, icons, data table, dialog, tabs and tooltips. It leaves out
extra/tree_view for departments and roles, since those rows are toggles with bars that have to match
the other three lists. It leaves out extra/zoomable, since scaling a timeline as a picture wouldn't
show the roster behind it, as the close-up does.
