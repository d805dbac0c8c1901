# Reviews

## 2027-01-09, at f22fbf3

Two bugs, and two things for the owner to decide.

### What was tried

The page was driven in Chromium, and read back against a separate minute-by-minute count that shares
only the invented rosters with it.

- About 800 close-ups on voyages 1 to 9, under usual and random limits, with about 600 handovers of
  duties, parts and pieces, and takings back and reloads between them. The four figures, with and
  without the plan, every shortfall's times, who's worse off, and every whole and part offer matched.
  So did each drill's 21 savings on voyages 1 to 3, and the figures after moving it.
- "Suggest handovers" under nine sets of limits, including the sliders' ends. None was slow.
- Two tabs suggesting at once, and clearing a plan while the other tab changed the voyage. Full
  storage, and saved changes that are unreadable or out of range. In those, the page said what
  couldn't be saved or was dropped.
- Double-clicking a shortfall, "Hand over", "Suggest handovers" and "Take back". The table's search
  and pages, and the offers on a phone.

### Bugs

**1. Double-clicking "Take back" also takes back the next change, and says nothing.**

- Input: on voyage 1, under the usual limits and with an empty plan, choose the first part in Marisol
  Torres's shortfall, and then the first part in Hana Alvarez's from Day 9, 09:59. Double-click the
  "Take back" button of change 1, without moving the pointer.
- Right answer: only Marisol's hour is taken back, and Hana's stays in the plan. Nobody chose to take
  hers back, and the other way to lose several changes, "Clear plan", asks first.
- What it did: both went, and the empty plan was saved. There's no message, and no way to undo it.
  That was so at 1440 and 390 wide, with the clicks 80 and 200 ms apart. In the list of 33 suggested
  handovers, where the loss is easy to miss, two of three double-clicks each removed two changes.

**2. A close-up can say "no shortfall" without a clock change, when there'd be one just as long.**

- Input: on voyage 8, with an empty plan, set "Rest in any 7 days" to 90 h. Open Andrés Reyes's
  shortfall from Day 8, 00:59, which lasts 35 min.
- Right answer: the clock change on day 3 isn't listed as something that would have helped. With
  that day's clocks left alone he's short for the same 35 real minutes, as the first week ends, and
  the clocks just call them Day 7, 23:59 to Day 8, 00:34. His time short over the voyage is 6 h 51
  either way. README.md says that a cost is how much the shortfalls shrink, and nothing does.
- What it did: "Without Clocks forward (Day 3): no shortfall".
- README.md only promises to compare shortfalls that run into each other on the roster, and these
  two miss by 25 minutes, but the sentence is still false. It's rare: a search of nine voyages under
  nine sets of limits, and of the first three under 46, found only this one.

### For the owner to decide

- **Should a duty that runs over the voyage's start be offered with its full times?** On voyage 2,
  with the weekly limit at 90 h, Wayan Silva's shortfall from Day 8, 00:59 offers "Security patrol,
  Day 1, 00:00 to 04:00" to Oksana Popescu, as "Safe". That patrol starts at 23:00 the night before.
  She'd get all five hours, and the first is neither shown nor judged.
- **Should one unreadable change cost every voyage its plan?** README.md says that it does. With an
  unknown duty written by hand into voyage 2's saved plan, voyage 1's 33 handovers were dropped too.
  The page says so, and the browser keeps the old text, but the page can't bring it back.
