# Reviews

## 2027-01-09, at f22fbf3

Two bugs, and two things for the owner to decide.

### What was tried

The page was driven in Chromium, and read back against a separate minute-by-minute count that shares
only the invented rosters with it.

- About 800 close-ups on voyages 1 to 9, under usual and random limits, with about 600 handovers of
  duties, parts and pieces, and takings back and reloads between them. The four figures, with and
  without the plan, every shortfall's times, who's worse off, and every whole and part offer matched.
  So did each drill's 21 savings on voyages 1 to 3, and the figures after moving it.
- "Suggest handovers" under nine sets of limits, including the sliders' ends. None was slow.
- Two tabs suggesting at once, and clearing a plan while the other tab changed the voyage. Full
  storage, and saved changes that are unreadable or out of range. In those, the page said what
  couldn't be saved or was dropped.
- Double-clicking a shortfall, "Hand over", "Suggest handovers" and "Take back". The table's search
  and pages, and the offers on a phone.

### Bugs

**1. Double-clicking "Take back" also takes back the next change, and says nothing.**

- Input: on voyage 1, under the usual limits and with an empty plan, choose the first part in Marisol
  Torres's shortfall, and then the first part in Hana Alvarez's from Day 9, 09:59. Double-click the
  "Take back" button of change 1, without moving the pointer.
- Right answer: only Marisol's hour is taken back, and Hana's stays in the plan. Nobody chose to take
  hers back, and the other way to lose several changes, "Clear plan", asks first.
- What it did: both went, and the empty plan was saved. There's no message, and no way to undo it.
  That was so at 1440 and 390 wide, with the clicks 80 and 200 ms apart. In the list of 33 suggested
  handovers, where the loss is easy to miss, two of three double-clicks each removed two changes.

**2. A close-up can say "no shortfall" without a clock change, when there'd be one just as long.**

- Input: on voyage 8, with an empty plan, set "Rest in any 7 days" to 90 h. Open Andrés Reyes's
  shortfall from Day 8, 00:59, which lasts 35 min.
- Right answer: the clock change on day 3 isn't listed as something that would have helped. With
  that day's clocks left alone he's short for the same 35 real minutes, as the first week ends, and
  the clocks just call them Day 7, 23:59 to Day 8, 00:34. His time short over the voyage is 6 h 51
  either way. README.md says that a cost is how much the shortfalls shrink, and nothing does.
- What it did: "Without Clocks forward (Day 3): no shortfall".
- README.md only promises to compare shortfalls that run into each other on the roster, and these
  two miss by 25 minutes, but the sentence is still false. It's rare: a search of nine voyages under
  nine sets of limits, and of the first three under 46, found only this one.

### For the owner to decide

- **Should a duty that runs over the voyage's start be offered with its full times?** On voyage 2,
  with the weekly limit at 90 h, Wayan Silva's shortfall from Day 8, 00:59 offers "Security patrol,
  Day 1, 00:00 to 04:00" to Oksana Popescu, as "Safe". That patrol starts at 23:00 the night before.
  She'd get all five hours, and the first is neither shown nor judged.
- **Should one unreadable change cost every voyage its plan?** README.md says that it does. With an
  unknown duty written by hand into voyage 2's saved plan, voyage 1's 33 handovers were dropped too.
  The page says so, and the browser keeps the old text, but the page can't bring it back.

## 2027-01-09, at 1bdf803

A second look at the same code, where the review above didn't look. One small bug, and three things
for the owner to decide, of which the first matters most.

### What was tried

The released page was driven in Chromium, and read back against a new minute-by-minute count that
shares only the invented rosters with it.

- 585 choices of department, role and kind of day on voyages 1 to 30, under usual and random limits,
  most with a plan of a moved drill and whole handovers. The figures with and without the plan, the
  counts by kind of day, port calls' and drills' costs, the duties' counts, the sentences on broken
  rest and every clock change's balance matched.
- About 1,000 close-ups in those: the limits broken, the calendar days' totals, "What would have
  helped" for port calls and drills, and about 7,000 readings of the sliding window. All matched.
- What about 11,500 close-ups say of each clock change, under three sets of limits. The amounts
  weren't checked where shortfalls would join or split. The only fault was a second case of bug 2
  above: voyage 8, with the weekly limit at 88 h, for Marisol Alvarez from Day 8, 00:59.
- Whether each shortfall's bar can be pressed, dragging the window off its track, the window's slider
  by keyboard, sorting the table, and double-clicking drills and their times.
- About 1,900 random presses and slides shared between two tabs, going back to the page after another
  tab had changed it, and storage that's refused. Nothing panicked, and the tabs agreed.

### Bugs

**1. Pressing a brief shortfall can open the next one instead.**

- Input: on voyage 2, under the usual limits and with an empty plan, at 1440 by 900. In "Who was
  short", click the middle of Jomar Cruz's bar from Day 16, 07:25, which lasts 39 min.
- Right answer: that shortfall's close-up, as the panel says: "Press a shortfall to see the roster
  behind it."
- What it did: it opened his next, of 13 h 06 from Day 16, 09:59, and the tooltip named that one too.
  So did a click anywhere along the bar. The two bars touch, and look like one shortfall.
- It's the same at 1280 and 1366 wide, and on a phone. At 390 wide it also happens on voyage 1, to
  Thandi Sharma's from Day 14, 10:55. Of the 2,607 bars on voyages 1 to 30, the middle of 4 belongs to
  something else at 1440 wide, and of 24 at 1280. The keyboard opens the right one.

### For the owner to decide

- **Should a duty that runs over the voyage's end be called safe, and suggested?** This is the other
  end of the first question above, and here it does harm. On voyage 12, with the weekly limit at 88 h,
  "Suggest handovers" adds "Security patrol, Day 21, 23:00 to 24:00, from Sanjay Tan to Kavya Sharma".
  His close-up from Day 15, 15:00 calls it "Safe", and once it's chosen the plan says that nobody is
  worse off. But that patrol runs to 04:00, and she gets all five hours after a ten-hour day. That
  leaves her 9 h of rest in the 24 hours to 04:00, against a limit of 10 h. It follows README.md, which
  judges no window past the voyage's end, but it reads as one hour and nothing warns of the other
  four. Under the usual limits, no such duty was offered or suggested on voyages 1 to 30.
- **Should the limits stay in reach once a department is pressed?** At 1440 by 900, press Galley or
  Deck. The weekly and unbroken sliders drop below the screen, and their column stays put as the page
  scrolls. The last only comes into sight at the foot of the page, when the timeline has all but gone,
  so it can't be moved while watching the figures or the timeline.
- **Should a phone show that a third limit was broken?** At 390 wide, Thandi Sharma's close-up from
  Day 9, 07:30 on voyage 1 shows two tabs, and looks complete. The third, "Unbroken daily rest", is
  wholly out of sight. Swiping the tabs reaches it, but nothing says that they scroll.
