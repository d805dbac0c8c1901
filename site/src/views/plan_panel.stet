// The plan, in words, and the buttons that take it back.
import icons { Icon }
import widgets/dialog
import ../dashboard
import ../findings/crew_rest { measure }
import ../findings/selection { Group }
import ../plan/changes { Change, Handover }
import ../plan/worse_off { worse_off }
import ../rules/calendar { clock_text }
import ./format { duty_times_text, length_text }

const double_press_ms = 500.0
const double_press_pixels = 24.0

// This is when and where a pointer last pressed "Take back".
var last_press: (F64, F64, F64)? = none

pub view PlanPanel() {
  action suggest() {
    skip if running

    // The work holds up the page, so it first has two frames in which to say that it's busy.
    for _ in 0..2 { _ = await Window.next_frame() }
    dashboard.suggest_handovers()
  }

  action clear() {
    skip if running

    // Another tab may change the voyage while the question is open.
    number = dashboard.voyage_number
    if await dialog.confirm(
      "Clear the plan for voyage {number}?",
      detail: "Every change in it will be taken back.",
      accept: "Clear it",
      decline: "Keep it",
      is_destructive: true,
    ) {
      dashboard.clear_plan(number)
      Window.focus("plan")
    }
  }

  <section class="panel" id="plan" tabindex="-1" aria-labelledby="plan-title">
    <header>
      <h2 id="plan-title">"Plan"</h2>
      <p id="plan-size" aria-live="polite">
        if dashboard.changes.is_empty() {
          "No changes yet. Press a shortfall to hand over a duty, or a drill to move it."
        } else {
          "{dashboard.changes.size.with_noun("change", "changes")} to this voyage's rosters."
        }
      </p>
    </header>
    <Dropped/>
    <div class="row">
      <button class="small primary" aria-busy={suggest.running} on.click={suggest()}>
        "Suggest handovers"
      </button>
      if not dashboard.changes.is_empty() {
        <button class="small" on.click={clear()}>"Clear plan"</button>
      }
    </div>
    <p id="suggested" role="status">
      if suggest.running {
        "Looking for safe handovers…"
      } else if dashboard.suggested is some((count, group)) {
        {suggested_text(count, group)}
      }
    </p>
    if not dashboard.changes.is_empty() {
      <WorseOff/>
      <ol id="changes">
        for index, change in dashboard.changes key index { <Entry index={index} change={change}/> }
      </ol>
    }
  </section>
}

fn suggested_text(count: Int, group: Group) -> Text {
  whom = if group == :everyone { "all crew" } else { group.title() }
  if count == 0 {
    return "Added no handovers for {whom}, since no safe one was left."
  }

  "Added {count.with_noun("handover", "handovers")} for {whom}."
}

view Dropped() {
  live count = dashboard.dropped_count

  if dashboard.are_plans_unreadable or @count > 0 {
    <div class="alert warning" id="dropped" role="alert">
      <p>
        if dashboard.are_plans_unreadable {
          "The saved plans couldn't be read, so they were dropped."
        } else if @count == 1 {
          "1 saved change wasn't allowed, so it was dropped."
        } else {
          "{@count} saved changes weren't allowed, so they were dropped."
        }
      </p>
      <button class="small" on.click={dashboard.forget_dropped()}>"Dismiss"</button>
    </div>
  }
}

// No filter has a say in this, so that none can hide who pays for the plan.
view WorseOff() {
  live before = measure(dashboard.original.crew, dashboard.calendar)
  live after = measure(dashboard.cruise.crew, dashboard.calendar)
  live losses = worse_off(@before, @after, dashboard.limits)

  <div id="worse-off" class.warned={not @losses.is_empty()}>
    if @losses.is_empty() {
      <p>"Nobody is worse off than without the plan."</p>
    } else {
      <p><strong>"Worse off than without the plan:"</strong></p>
      <ul>
        for loss in @losses {
          name = dashboard.cruise.crew[loss.person].name
          <li>"{name} is short for {length_text(loss.minutes)} longer."</li>
        }
      </ul>
    }
  </div>
}

// The next change moves up under the pointer, where the rest of a double click would take it back
// too. Not every browser counts taps, so this also goes by when they were made, which on a busy
// page is well before they're heard. A key's press has no count, and is always a press of its own.
fn is_repeat(press: PointerEvent) -> Bool {
  if press.click_count == 0 { return false }
  is_close = @last_press is some((time, x, y))
    and press.time_stamp - time < double_press_ms
    and (press.client_x - x).hypot(press.client_y - y) < double_press_pixels
  if press.click_count > 1 or is_close { return true }
  @last_press = (press.time_stamp, press.client_x, press.client_y)
  false
}

view Entry(index: Int, change: Change) {
  live words = change_text(change)

  <li>
    <span class="place" aria-hidden="true">"{index + 1}"</span>
    <span class="change">{@words}</span>
    <button
      class="ghost icon small"
      aria-label="Take back change {index + 1}"
      data-tip="Take back"
      on.click={
        if is_repeat(event) { return }
        dashboard.take_back(index)
        if dashboard.refusal is not none { Window.scroll_into_view("refusal") }
      }
    >
      <Icon name={icons.undo_2}/>
    </button>
    if dashboard.refusal is some((refused, later)) and refused == index {
      <p class="danger" id="refusal" role="alert">
        "This can't be taken back, since change {later + 1} wouldn't then be allowed: "
        "{change_text(dashboard.changes[later])}."
      </p>
    }
  </li>
}

// Returns words such as "Last hour of Luggage night, Day 2, 00:30 to 01:30".
pub fn given_text(handover: Handover) -> Text {
  which = if handover.part is some(part) { "{part.title} of " } else { "" }
  times = duty_times_text(handover.span(dashboard.calendar), dashboard.calendar)
  "{which}{handover.duty.job.title}, {times}"
}

pub fn change_text(change: Change) -> Text {
  match change {
    :handover(handover) => {
      crew = dashboard.original.crew
      people = "from {crew[handover.giver].name} to {crew[handover.taker].name}"
      "{given_text(handover)}, {people}"
    }
    :drill_move(move) => {
      drill = dashboard.original.itinerary.drill_on(move.day) else panic("that day has a drill")
      times = "from {clock_text(drill.starts)} to {clock_text(move.starts)}"
      "{drill.kind.title}, Day {move.day + 1}, moved {times}"
    }
  }
}
