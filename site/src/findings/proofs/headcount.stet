part of headcount

proof fn nothing_changes_between_steps(steps: [Step], spans: [Span], minute: Int) {
  require every later in 0..steps.size {
    every earlier in 0..later { steps[earlier].minute <= steps[later].minute }
  }

  require every step in steps { step.count == spans.count(span => is_in(span, step.minute)) }
  require every span in spans {
    steps.any(step => step.minute == span.from) and steps.any(step => step.minute == span.to)
  }

  claim level(steps, minute) == spans.count(span => is_in(span, minute))

  if steps.last_where(step => step.minute <= minute) is some(latest) {
    count_same(spans, span => is_in(span, latest.minute), span => is_in(span, minute))
  }
}

// Each incident that's going on adds one person, since no other of theirs can be.
proof fn counting_incidents_counts_people(
  shown: [Incident],
  crew: [Person],
  groups: [Group],
  minute: Int,
) {
  require are_apart(shown)
  require every position, person in crew { person.id == position }
  require every incident in shown {
    0 <= incident.person < crew.size and incident.role == crew[incident.person].role
  }

  claim shown.count(incident => is_among(groups, incident.role) and is_in(incident.span, minute))
    == crew.count(person => is_among(groups, person.role) and is_listed(shown, person.id, minute))

  if shown.last() is some(last) {
    others = shown[..shown.size - 1]
    counting_incidents_counts_people(others, crew, groups, minute)
  }
}
