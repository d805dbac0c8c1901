// The plan, in words, and the buttons that take it back.
import icons { Icon }
import widgets/dialog
import ../dashboard { Suggested }
import ../findings/crew_rest { measure }
import ../plan/changes { Change }
import ../plan/worse_off { worse_off }
import ./change_words { change_text }
import ./double_press { is_repeat }
import ./format { length_text }

pub view PlanPanel() {
  action suggest() {
    skip if running

    // The work holds up the page, so it first has two frames in which to say that it's busy.
    for _ in 0..2 { _ = await Window.next_frame() }
    dashboard.suggest_handovers()
  }

  action clear() {
    skip if running

    // Another tab may change the voyage while the question is open.
    number = dashboard.voyage_number
    if await dialog.confirm(
      "Clear the plan for voyage {number}?",
      detail: "Every change in it will be taken back.",
      accept: "Clear it",
      decline: "Keep it",
      is_destructive: true,
    ) {
      dashboard.clear_plan(number)
      Window.focus("plan")
    }
  }

  <section class="panel" id="plan" tabindex="-1" aria-labelledby="plan-title">
    <header>
      <h2 id="plan-title">"Plan"</h2>
      <p id="plan-size" aria-live="polite">
        if dashboard.changes.is_empty() {
          "No changes yet. Press a shortfall to hand over a duty, or a drill to move it."
        } else {
          "{dashboard.changes.size.with_noun("change", "changes")} to this voyage's rosters."
        }
      </p>
    </header>
    <Dropped/>
    <div class="row">
      <button class="small primary" aria-busy={suggest.running} on.click={suggest()}>
        "Suggest handovers"
      </button>
      if not dashboard.changes.is_empty() {
        <button class="small" on.click={clear()}>"Clear plan"</button>
      }
    </div>
    <p id="suggested" role="status">
      if suggest.running {
        "Looking for safe handovers…"
      } else if dashboard.suggested is some(suggested) {
        {suggested_text(suggested)}
      }
    </p>
    if not dashboard.changes.is_empty() {
      <WorseOff/>
      <ol id="changes">
        for index, change in dashboard.changes key index { <Entry index={index} change={change}/> }
      </ol>
    }
  </section>
}

fn suggested_text(suggested: Suggested) -> Text {
  Suggested { count, group } = suggested
  whom = if group == :everyone { "all crew" } else { group.title() }
  if count == 0 {
    return "Added no handovers for {whom}, since no safe one was left."
  }

  "Added {count.with_noun("handover", "handovers")} for {whom}."
}

view Dropped() {
  live count = dashboard.dropped_count

  if dashboard.are_plans_unreadable or @count > 0 {
    <div class="alert warning" id="dropped" role="alert">
      <p>
        if dashboard.are_plans_unreadable {
          "The saved plans couldn't be read, so they were dropped."
        } else if @count == 1 {
          "1 saved change wasn't allowed, so it was dropped."
        } else {
          "{@count} saved changes weren't allowed, so they were dropped."
        }
      </p>
      <button class="small" on.click={dashboard.forget_dropped()}>"Dismiss"</button>
    </div>
  }
}

// No filter has a say in this, so that none can hide who pays for the plan.
view WorseOff() {
  live before = measure(dashboard.original.crew, dashboard.calendar)
  live after = measure(dashboard.cruise.crew, dashboard.calendar)
  live losses = worse_off(@before, @after, dashboard.limits)

  <div id="worse-off" class.warned={not @losses.is_empty()}>
    if @losses.is_empty() {
      <p>"Nobody is worse off than without the plan."</p>
    } else {
      <p><strong>"Worse off than without the plan:"</strong></p>
      <ul>
        for loss in @losses {
          name = dashboard.cruise.crew[loss.person].name
          <li>"{name} is short for {length_text(loss.minutes)} longer."</li>
        }
      </ul>
    }
  </div>
}

view Entry(index: Int, change: Change) {
  live words = change_text(change)

  <li>
    <span class="place" aria-hidden="true">"{index + 1}"</span>
    <span class="change">{@words}</span>
    <button
      class="ghost icon small"
      aria-label="Take back change {index + 1}"
      data-tip="Take back"
      on.click={
        // The next change moves up under the pointer, where a double click would take it back too.
        if is_repeat(event) { return }
        dashboard.take_back(index)
        if dashboard.refusal is not none { Window.scroll_into_view("refusal") }
      }
    >
      <Icon name={icons.undo_2}/>
    </button>
    if dashboard.refusal is some(refusal) and refusal.change == index {
      <p class="danger" id="refusal" role="alert">
        "This can't be taken back, since change {refusal.needed_by + 1} wouldn't then be allowed: "
        "{change_text(dashboard.changes[refusal.needed_by])}."
      </p>
    }
  </li>
}
