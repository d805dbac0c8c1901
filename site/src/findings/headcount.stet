// How many people are short of rest at each minute, as the timeline draws it.
import ../rules/limits { Limits }
import ../rules/spans { Span, is_in }
import ../ship/crew { Person, Role }
import ../ship/voyage { Voyage }
import ./incidents { Incident, are_apart, is_listed, is_short_on }
import ./selection { Group, Selection }

part proofs/headcount

// From `minute` until the next step, this many people are short of rest.
pub data Step { minute: Int, count: Int }

// This is how high a line through the steps is at `minute`.
pub spec fn level(steps: [Step], minute: Int) -> Int {
  steps.last_where(step => step.minute <= minute)?.count else 0
}

pub fn steps_of(spans: [Span]) -> List<Step> {
  claim every index in 1..result.size { result[index - 1].minute <= result[index].minute }
  claim every minute: Int {
    level(result, minute) == spans.count(span => is_in(span, minute))
  }

  edges = Set.of(spans.flat_map(span => [span.from, span.to]))
  prove every span in spans { edges.has(span.from) and edges.has(span.to) }
  var steps = List<Step>()
  for minute in edges {
    invariant every edge in edges { _rest.has(edge) or steps.any(step => step.minute == edge) }

    steps.push(Step { minute, count: spans.count(span => span.has(minute)) })
  }

  prove every span in spans {
    steps.any(step => step.minute == span.from) and steps.any(step => step.minute == span.to)
  }

  steps.sort_by(step => step.minute)
  prove every minute: Int {
    level(steps, minute) == spans.count(span => is_in(span, minute))
  } by {
    nothing_changes_between_steps(steps, spans, minute)
  }

  steps
}

pub fn peak(spans: [Span]) -> Int { steps_of(spans).map(step => step.count).max() else 0 }

// Each layer takes in those under it, so drawing the tallest first stacks them.
pub data Layer { key group: Group, steps: List<Step> }

// Returns a layer for each of `groups`, from the bottom up.
pub fn layers(incidents: [Incident], groups: [Group]) -> List<Layer> {
  claim result.size == groups.size
  claim every index, layer in result {
    layer.group == groups[index] and every minute: Int {
      level(layer.steps, minute) == incidents.count(
        incident => is_among(groups[..index + 1], incident.role) and is_in(incident.span, minute)
      )
    }
  }

  List.filled_by(groups.size, index => Layer {
    group: groups[index],
    steps: steps_among(incidents, groups[..index + 1]),
  })
}

spec fn is_among(groups: [Group], role: Role) -> Bool { groups.any(group => group.has(role)) }

fn steps_among(incidents: [Incident], groups: [Group]) -> List<Step> {
  claim every minute: Int {
    level(result, minute) == incidents.count(
      incident => is_among(groups, incident.role) and is_in(incident.span, minute)
    )
  }

  among = incidents.filter(incident => groups.any(group => group.has(incident.role)))
  steps_of(among.map(incident => incident.span))
}

// Each layer is as high as the number of people in it and under it who have an incident showing.
spec fn counts_people(stack: [Layer], groups: [Group], shown: [Incident], crew: [Person]) -> Bool {
  every index in 0..groups.size {
    index < stack.size and every minute: Int {
      level(stack[index].steps, minute) == crew.count(
        person => is_among(groups[..index + 1], person.role) and is_listed(shown, person.id, minute)
      )
    }
  }
}

// Whoever has an incident showing is in the group and short of rest. With no kind of day chosen,
// everyone in the group who is short has one.
spec fn shows_who_is_short(
  shown: [Incident],
  chosen: Selection,
  voyage: Voyage,
  limits: Limits,
) -> Bool {
  every person in voyage.crew {
    every minute: Int {
      is_due = chosen.group.has(person.role)
        and is_short_on(voyage.itinerary.calendar, person, limits, minute)
      if is_listed(shown, person.id, minute) {
        is_due
      } else {
        not is_due or chosen.day_kind is not none
      }
    }
  }
}

// This makes the calls that the page does, from the rosters to the timeline.
pub proof fn the_timeline_counts_each_person_once(
  voyage: Voyage,
  limits: Limits,
  chosen: Selection,
  groups: [Group],
) {
  claim if incidents.find(voyage, limits) returns all
      and chosen.pick(all) returns shown
      and layers(shown, groups) returns stack {
    shows_who_is_short(shown, chosen, voyage, limits)
      and counts_people(stack, groups, shown, voyage.crew)
  }

  if incidents.find(voyage, limits) returns all and chosen.pick(all) returns shown {
    prove every index in 0..groups.size {
      every minute: Int {
        shown.count(
          incident => is_among(groups[..index + 1], incident.role) and is_in(incident.span, minute)
        )
          == voyage.crew.count(
            person => is_among(groups[..index + 1], person.role)
              and is_listed(shown, person.id, minute)
          )
      }
    } by {
      counting_incidents_counts_people(shown, voyage.crew, groups[..index + 1], minute)
    }
  }
}
