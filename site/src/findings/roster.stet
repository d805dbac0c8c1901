// One person's duties, as they're drawn around a shortfall.
import ../rules/calendar { Calendar }
import ../rules/rest { window_ending_with }
import ../rules/shortfalls { Breach }
import ../rules/spans { Span, merge }
import ../ship/crew { DutyKind, Job, Person }

// `job` is none for a duty whose kind is hidden.
pub data Block { span: Span, job: Job? }

// A plan can leave someone's duties out of order.
pub fn blocks_of(person: Person, calendar: Calendar) -> List<Block> {
  person.duties
    .sorted_by(duty => duty.from.minute)
    .map(duty => Block { span: duty.span(calendar), job: duty.job })
}

// Takes the names off the hidden kinds of duty. They keep their time, so none of it looks like
// rest.
pub fn hide(blocks: [Block], hidden: [DutyKind]) -> List<Block> {
  claim result.map(block => block.span) == blocks.map(block => block.span)
  claim every index in 0..blocks.size {
    if blocks[index].job is some(job) {
      result[index].job == if hidden.has(job.kind) { none } else { some(job) }
    }
  }

  blocks.map(block => {
    is_hidden = block.job is some(job) and hidden.has(job.kind)
    Block { span: block.span, job: if is_hidden { none } else { block.job } }
  })
}

// Sorts blocks into rows in which none overlap, each in the first row that has room for it.
pub fn rows_of(blocks: [Block]) -> List<List<Block>> {
  var rows = List<List<Block>>()
  for block in blocks {
    free = rows.find_where(row => row.all(other => not other.span.overlaps(block.span)))
    if free is some(index) { rows[index].push(block) } else { rows.push([block]) }
  }

  rows
}

// Returns the minutes that each job takes up in `window`, in the order that they first come. The
// hidden duties are taken together, under none.
pub fn minutes_by_job(blocks: [Block], window: Span) -> List<(Job?, Int)> {
  var parts = Map<Job?, List<Span>>()
  for block in blocks {
    if block.span.part_in(window) is some(part) { parts.get_or_insert(block.job, []).push(part) }
  }

  parts.map((job, spans) => (job, merge(spans).total_length()))
}

// Returns the whole days that hold a breach's worst window, with a day to spare after it.
pub fn days_around(breach: Breach, calendar: Calendar) -> Span {
  window = window_ending_with(breach.worst.minute, breach.rule.window)
  first = calendar.day_at(window.from)
  last = min(calendar.day_at(breach.worst.minute) + 1, calendar.days.size - 1)
  Span { from: calendar.days[first].span.from, to: calendar.days[last].span.to }
}
