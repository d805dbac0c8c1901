// How a plan's changes are put into words, in its list and in a close-up.
import ../dashboard
import ../plan/changes { Change, Handover }
import ../rules/calendar { clock_text }
import ./format { duty_times_text }

// Returns words such as "Last hour of Luggage night, Day 2, 00:30 to 01:30".
pub fn given_text(handover: Handover) -> Text {
  which = if handover.part is some(part) { "{part.title} of " } else { "" }
  times = duty_times_text(handover.span(dashboard.calendar), dashboard.calendar)
  "{which}{handover.duty.job.title}, {times}"
}

pub fn change_text(change: Change) -> Text {
  match change {
    :handover(handover) => {
      crew = dashboard.original.crew
      people = "from {crew[handover.giver].name} to {crew[handover.taker].name}"
      "{given_text(handover)}, {people}"
    }
    :drill_move(move) => {
      drill = dashboard.original.itinerary.drill_on(move.day) else panic("that day has a drill")
      times = "from {clock_text(drill.starts)} to {clock_text(move.starts)}"
      "{drill.kind.title}, Day {move.day + 1}, moved {times}"
    }
  }
}
