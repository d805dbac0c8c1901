# Crew Rest at Sea

A roster can look fine day by day, and still leave people exhausted. This page is for a cruise ship's
crew manager. It checks everyone's rest over every rolling day and week, shows which port calls,
drills and clock changes erode it, and helps to plan changes that give it back. A *shortfall* is a
stretch of time in which someone's rest breaks one of the company's limits. The code calls it an
incident.

The page invents a three-week voyage for a crew of sixty, so the rosters are made up, and it isn't a
test of legal compliance. It has no server. It's written in Stet, whose pages are experimental, and
has only been tried in Chromium.

## Starting it

You need Stet, and Node 22.15 or later. Run this in the project's folder, and then open
http://127.0.0.1:8080.

    stet run

## An example, from a shortfall to its remedy

This is what a first visit shows, on voyage 1 with the usual limits and no plan. The four figures at
the top are 93 shortfalls, 41 people affected, 1,336 h spent short, and 62 shortfalls missed by daily
totals.

1. Under "Who was short", press the bar beside Marisol Torres. Her close-up says "Short of rest for
   11 h 01, from Day 2, 06:59 to Day 2, 18:00."
2. Look at her roster. She rested for 12 h 25 on day 1 and 12 h 05 on day 2, so a timesheet would pass
   both. But she collected luggage until 01:30, which left her 5 h 30 of sleep against a limit of 6 h.
   "What would have helped" says that there'd be no shortfall without the call at Lisbon.
3. Under "Hand over part of a duty", the first row gives the last hour of Luggage night to Dario
   Yilmaz. It's safe for him, saves 11 h 01 and ends her shortfall. Press its "Hand over".
4. The plan now lists that change, and says that nobody is worse off. The figures are 92, 40, 1,325 h
   and 61.
5. Press "Suggest handovers" to help the rest of the crew. It adds 33 safe handovers, and the figures
   fall to 70, 31, 819 h and 50. "Clear plan" puts the rosters back as they were.

## What else you can do

- **Press a department, a role or a kind of day** to reshape the timeline, the chart of how rest was
  broken up, and both rankings. Press it again to step back.
- **Press a port, a drill, a clock change or a duty** to pick out its share of the timeline. A drill
  also offers other times to hold it, and a clock change says what it cost or saved on balance.
- **Slide the window** along the roster in a close-up, to see the rest that each window had.
- **Move the company's limits,** or go on to the next voyage, which has a plan of its own.

## Rules that must always hold

1. **Rest is real elapsed minutes,** whatever the ship's clocks did.
2. **Overlapping duties count once.**
3. **One continuous shortfall is one incident,** however many windows, midnights or limits it spans.
4. **Hiding a kind of duty never turns that time into rest.** It leaves the ranking, and is drawn
   hatched in a roster. No figure changes.
5. **A clock change's balance is exactly the difference in real minutes spent short,** so the
   departments' balances add up to the whole crew's, before rounding.
6. **A plan never loses or invents work.** Each minute of a duty is worked by exactly one person in
   its role, at its own time, and everyone attends each drill in full.
7. **A saving is exactly the fall in the crew's real minutes spent short** when that change is made.
8. **With an empty plan, every figure is that of the rosters as they were invented.**
9. **Taking a part back leaves the duty whole,** as if it had never been divided.
10. **A plan that was saved earlier still opens,** even one from before duties could be divided.
11. **Every minute that a handover gives is within the voyage,** and is in the times that the page
    shows for it.
12. **No change leaves a plan unless its owner chose to remove it,** or the page says so.

## The other rules, by subject

### Limits and shortfalls

- There are three limits: rest in any 24 hours, rest in any 168 hours, and one unbroken rest in any
  24 hours. They start at 10, 77 and 6 hours. Rest that's exactly at a limit is enough.
- An unbroken rest counts in full for any window that touches it, since otherwise a window that ended
  at 03:00 would cut two good nights in half. So that limit allows anything under 24 hours between
  two proper sleeps.
- A window ends at every minute, and a shortfall's times name its windows' last minutes. So one that
  begins at 23:59 counts for the day that's ending, and its first short window is the one to 00:00.
- A shortfall is "missed by daily totals" if each calendar day that its short windows touch has enough
  rest in total. Otherwise it's "caught". Such a day needn't have an unbroken rest.
- A shortfall counts for the kind of day on which it began, and for that of any port call that caused
  some of it, since a late night is paid for next morning. So the kinds' counts can overlap.

### The voyage's edges

- A window is only judged if all of it is within the voyage, and "safe" covers only those windows. So
  no day is judged before the first 24 hours end, and no week before the first 168. The timeline marks
  both, and says so. They're real hours, so on voyage 1 the first week ends at 01:00 on day 8.
- Only the recorded part of a rest counts at the voyage's start or end, since a false alarm is safer
  than a missed one.
- A duty that runs over the start or end still counts as work, but can't be handed over, whole or in
  part. One that begins exactly at the start, or finishes exactly at the end, can be.

### The ship's clocks

- Clocks change at 02:00. A rostered time that's skipped means the moment of the change, and one
  that comes twice means the first. The page writes the second as "01:30 again".
- When part of a duty is handed over, its hours are real hours, and so is the duty's length. When the
  clocks go back, the first two hours of a watch from 00:00 end at "01:00 again". When they go forward,
  those hours end at 03:00.
- When a day's clocks are left alone, as for a cost or a balance, the pieces of a divided duty keep the
  times that they're listed with. A cut in the hour that the clocks repeat is then at 02:00.

### What eroded rest

- An event's cost is how much the shortfalls shrink when the roster is checked again without its
  duties, or with the clocks left alone. Two events can each be charged with the same hours. Any rest
  that an event gives back elsewhere isn't set against its cost.
- Leaving the clocks alone can move, join or split shortfalls. So those that overlap or touch, either
  on the roster or in real minutes, are compared together, and what they shrink by is charged to the
  earliest minutes that would go.
- A clock change also has a balance, which does count the rest that it gives back. That's the chosen
  people's time spent short over the whole voyage, less what it would be with that day's clocks left
  alone. It follows the department or role and the limits, ignores the kind of day, and is rounded as
  other totals are.
- Pressing any clock change gives its balance under the timeline, even if it added nothing. Its row in
  "What eroded rest" gives the balance only if that's a saving. The rows, their order and the
  highlight go by cost alone.
- A duty appears in a shortfall if it was worked in any window that fell short. It recurs if it's
  begun on more than one day, and dividing it across midnight doesn't make it recur.

### Charts and close-ups

- With a kind of port day chosen, the chart of broken rest also draws each day that follows one, unless
  it's of that kind itself. Those bars are marked as days after, and have a sentence of their own.
- That chart's first sentence and its key cover only the chosen days. So the key has "Unknown" only if
  those days have such rest, even when a day after has a gray piece.
- Each average in that chart is rounded to the minute by itself. So a bar's pieces can come to as much
  as three minutes more or less than the total that's written over them.
- In "Who was short", each bar is at its own time. One that would run into its neighbor on the
  narrowest phone goes on another row of that person's lane, at any width.
- A close-up's roster shows just the days round the worst window, so a long shortfall can offer a duty
  that isn't drawn. Its hour marks follow the ship's clocks.
- A close-up has a tab for each limit that was broken. On a narrow phone, you reach the third by
  swiping the tabs.
- On a laptop, the filters and limits scroll in a column of their own, so each limit can be moved with
  the timeline in sight.

### Plans

- A plan is an ordered list of changes to one voyage's rosters, and the whole page follows it.
- A change's saving is for the whole crew and the whole voyage, from the plan as it stands. It's
  written to the minute, and follows the limits. Filters and hidden kinds alter no saving or offer.
- While there's a plan, the four figures also give their values without it. Whatever the filters, the
  plan names everyone who's short for longer than without it, with the greatest loss first.

### Handing over a duty

- A handover gives a duty, other than a drill, to a colleague in the same role. It gives either the
  whole duty or a part, which is the first or last hour, or the first or last two hours, of a longer
  duty. The giver keeps any remainder.
- It's allowed only if none of the colleague's duties, drills aside, shares a real minute with what's
  given.
- It's safe if it adds nothing to the colleague's time spent short, and none of their short windows
  would hold any of what's given.
- A duty that's handed over keeps its times, name and cause, and can be handed on, whole or in part.
  So can each of the two pieces that a part divides it into. Pieces aren't joined again if they come
  back to one person.

### Offers and suggestions

- A close-up offers every allowed handover of a whole duty from that person that shortens that
  shortfall and saves time. Under those, it offers the first five safe handovers of a part that would
  shorten it, or says that there's none.
- In both lists, the greatest saving comes first. Ties go to the shorter duty or part in real minutes,
  then the earlier, and then by giver and colleague in the order of the lanes in "Who was short".
- An offer ends a shortfall if none of that shortfall's minutes would still be short. Its duty is
  named even if that kind is hidden.
- "Suggest handovers" adds the first safe offer for the chosen department's or role's shortfalls, on
  any kind of day, and repeats until none is left. It divides nothing, but can hand on a piece whole.
  A suggestion need only be safe under the limits at the time.

### Moving a drill

- A drill can move, for everyone, to any hour or half hour from 08:00 to 18:00 that day. Its best time
  is the earliest with the greatest saving, if any saves.
- Moving it again replaces its earlier move, in the same place in the plan's list. Choosing its
  original time removes the move.

### Taking changes back

- A change can be taken back unless a later one would then not be allowed, and the page names the
  first such one. So a change that divided a duty stays while either piece has been handed on.
- A double-click or double tap on "Take back" takes back only the change that it began on, and
  separate presses take back one each. Two presses are a double-click if the browser counts them as
  one, or if they're within half a second and 24 pixels of each other. Presses of a key never are.
- "Clear plan" asks first.

### What's saved

- The browser remembers the limits, the voyage and each voyage's plan, and other tabs follow them.
  Another tab's change to any of them closes an open close-up.
- Each saved change is checked again whenever its plan is loaded, and one that isn't allowed is
  dropped. The page says so until that's dismissed or the plan changes.
- If the saved plans can't be read at all, every voyage's plan is dropped, and the page says that.
  Saved limits that are out of range give way to the usual ones.

## What's proved

Stet's prover has shown that these hold for any voyage and any limits, with duties in any order
and with any overlaps.

### Real minutes

- Days follow one another with no gap, and last 23, 24 or 25 hours as their clock change says.
- A duty covers just the real minutes of the voyage at which it's on the roster, across any number of
  midnights and clock changes. The repeated hour belongs to whatever was going on at 01:59, unless a
  duty was divided in it.
- So a duty from one day to the next, which starts and ends at 03:00 or later, lasts as long as the
  roster says, less what the clocks gained. And duties that are back to back leave no rest between.

### Incidents

- In the list of the whole crew's incidents, each person's cover exactly the minutes at which a
  window breaks a limit. Rest there is defined by counting the minutes that are in none of their
  duties, of any kind.
- No two of one person's incidents overlap or touch. Each belongs to someone in the crew and has their
  role, and the list is in the order that they began.
- An incident names just the limits that were broken during it, and at least one. For each it has a
  window with the least rest, and how much that was. Picking the deepest of them can't panic.
- More work never hides a shortfall, and someone with no duties never has one.

### Charts and rankings

- The filters keep just the incidents whose role and kinds of day match, and change none of them.
- At every minute, each layer of the timeline is as high as the number of different people, in it and
  under it, who have an incident showing. With no kind of day chosen, those who have one showing are
  just the people in the group who are short of rest.
- Each day's pieces of broken rest add up to the minutes that those people really rested that day,
  however long it was. Over several days, each piece is the sum of the days', and an average is to
  the nearest minute.
- The days after are just those that follow the chosen kind of port day and aren't of that kind.
- An event is only charged with minutes that are within the shortfall that lists it. For a port call
  or a drill, they're just those that wouldn't have been short without its duties. Which minutes a
  clock change is charged with is only tested, and so is adding up any event's.
- The ranking of events is in order. That it has the right rows is only tested.
- The ranking of duties is in order, and has each recurring duty that isn't hidden and is in some
  incident, with the number of incidents that list it.
- Two bars in one row of a person's lane have the gap between them that the page asks for, even if
  one is drawn longer than it was. That it's enough to see and press each bar is only tested.
- Hiding kinds of duty leaves every block of a drawn roster with the time that it had.

### Balances

- A clock change's balance is the number of real minutes at which each person in the group is short,
  added up, less the same count with that day's clocks left alone.
- The departments' balances add up to the whole crew's, before rounding.

### Plans

- A plan never loses or invents work. Each role works the same minutes as without it, as many times
  over, and under the same names and causes.
- A plan with no parts leaves every duty whole. With no saved changes, the rosters are the invented
  ones.
- Everyone keeps as many drills, and anyone who attended one in full still does, wherever it now is.
  That they all did to begin with is only tested. So is the move itself: which times are allowed,
  that the drill lands at the chosen one, and that nothing else changes.
- A duty can be divided just when it's longer than the part in real minutes, isn't a drill, and is
  all within the voyage. The part comes off one end, and the remainder is all the rest. That "Last
  hour" means 60 minutes off the later end, and likewise for the other three, is only tested.
- A handover is only made to a colleague in the same role, none of whose duties, drills aside,
  shares a real minute with what's given, and is never of a drill. The giver keeps any remainder,
  and nobody else's roster changes.
- Every minute that a handover gives is within the voyage, and they're just the minutes of the span
  that's worked out for it. Writing that span as a day and times is only tested.
- A change that's refused, or that can't be taken back, leaves the plan as it was.
- Taking a change back gives the same plan as loading the list without it. It's only tested that
  loading keeps every allowed change, and that taking one back is refused just when a later one
  needs it.
- Each offer, whole or part, is allowed and saves time, and each list is in order of saving.
- The saving of an offer, or of a drill's time, is the fall in the whole crew's real minutes spent
  short when that change is made.
- An offer gives the true time that it adds for the colleague, and is called safe just when the rule
  says. A safe offer leaves nobody at all short for longer. At most five parts are offered, and each
  is safe. This covers a close-up's offers, and not "Suggest handovers".
- A drill's best time is the earliest with the greatest saving, and there's none if none saves.
- Those who are listed as worse off are just those who are short for longer, each by the right
  amount.

The proofs are about calls that return. Except for converting a duty's times and picking the deepest
breach, they don't rule out a panic.

## What's only tested

The list above says where each proof stops. These are only tested too.

- **No proof covers a view or dashboard.stet,** so the page's wiring and drawing are only tested. That
  includes the four figures, with and without the plan, the close-up and its hour marks, the marks
  where checking begins, and the bars and sentence of the days after.
- **It's only tested that hiding a duty changes no figure.** One tab hides every kind and another
  doesn't, and they have to agree as the filters, limits and voyage change.
- **What's noted about a shortfall is only tested.** That's its kinds of day, its duties, where its
  short windows begin and end, whether daily totals miss it, and how far under its limit a breach is,
  which decides the deepest breach and "the worst one".
- **Tests check the rest of an event's cost:** that no cause is left out or listed twice, every cost
  that's written as a number, a close-up's "no shortfall", and the highlight on the timeline.
- **Tests check how a balance is shown:** that the page asks for the chosen group's under the current
  limits, how it's rounded and worded, and which rows have it.
- **Tests check the rest of an offer:** that none is left out, that the five parts are the first, that
  each shortens its shortfall and whether it ends it, and the order of ties.
- **What "Suggest handovers" adds is only tested,** including that each is safe and saves time.
- **The plan's list is only tested.** Tests check that each change is listed in the right words, how a
  drill's move is replaced or removed, which change blocks a taking back, and that a press or a double
  press takes back just one.
- **Saving is only tested.** Tests check the saved text, that it's kept across reloads and tabs, that
  older plans open, that loading gives the rosters that the savings were worked out for, and that the
  page says when it drops a change.
- **Inventing the voyage is only tested,** and so are which band of length a rest is in, which roles a
  group has, and which duties recur.
- **The keyboard and the layout are only tested.** Tab has to reach what the tooltips say, lengths of
  time have to fit their boxes at any width without breaking, and a long plan mustn't leave a gap above
  "Who was short". Each limit has to be in reach with the timeline in sight, in windows of four sizes.

The findings are tested on a five-day voyage that was worked out by hand, and against a slow model
that counts a minute at a time and shares no code with the rules (site/src/model.tests). The model
checks the very minutes that are charged to every port call, drill and clock change, and each
department's balances. It does so on all three routes and on short random voyages, some with a limit
that's only just missed. The page tests read back the figures, lists and drawings, and compare them
with the same model. A second model (site/src/plan/plan_model.tests) builds on it, and tries every
duty and every part on every colleague, and every drill at every time.

As the page runs, it panics at a span or a duty that ends before it starts, or an index that's out of
range.

## Working on the code

    stet run --watch    # serves the page, and rebuilds it as you edit
    stet test           # runs the tests, some of them in Chromium
    stet prove          # proves the claims
    stet release        # writes the site to site/dist

| In site/src | What it has |
|-|-|
| rules/ | It has spans of time, the ship's calendar, and the rest check. Start with shortfalls.stet. |
| ship/ | It invents the routes, the crew and their rosters. |
| findings/ | It finds the incidents and their causes, adds up and ranks them, and measures the time that a crew spends short. |
| plan/ | It has changes, parts and plans, the offers and drill times with their savings, and suggestions. |
| proofs/, in three of those | They have the lemmas that the claims beside the code rely on. |
| dashboard.stet | It holds the page's state, and saves it. |
| app.stet and views/ | They draw the page. |

The code has two kinds of time. A `RosterTime` is by the ship's clocks, a `Span` is in real minutes
since the voyage began, and rules/calendar.stet converts between them. Tests sit beside the code
that they check, and page.tests has the helpers that the page's tests share.

The page uses Stet's look, icons, data table, dialog, tabs, toasts and tooltips. It leaves out
extra/tree_view for departments and roles, since those rows are toggles with bars that have to match
the other three lists. It leaves out extra/zoomable, since scaling a timeline as a picture wouldn't
show the roster behind it, as the close-up does. It leaves out extra/undo and extra/sortable for the
plan, since any change can be taken back and not just the last, and their order can't be changed.
