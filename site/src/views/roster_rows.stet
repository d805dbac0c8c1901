// The rows of a close-up that show the roster itself, across the days in `range`.
import icons { Icon }
import ../dashboard
import ../findings/roster { Block, blocks_of, hide, minutes_by_job, rows_of }
import ../rules/limits { hour }
import ../rules/rest { rest_in }
import ../rules/spans { Span, Stretches }
import ../ship/crew { Job, Person }
import ./format { length_text }
import ./track { Placed }

// Each calendar day's total, which is all that a daily timesheet would show.
pub view CalendarRow(work: Stretches, range: Span) {
  <div class="chart-row">
    <span class="row-title">"Rest by calendar day"</span>
    <div class="calendar">
      for index, day in dashboard.calendar.days if day.span.overlaps(range) key index {
        rest = rest_in(work, day.span)
        is_enough = rest >= dashboard.limits.daily
        <Placed span={day.span} range={range} class="calendar-day">
          <span class="day-name">
            "Day {index + 1}, {dashboard.cruise.itinerary.plans[index].place}"
          </span>
          <strong class={if is_enough { "success" } else { "danger" }}>
            <Icon name={if is_enough { icons.check } else { icons.x }}/>{length_text(rest)}
          </strong>
          if day.change != :steady { <span class="day-name">"Clocks {day.change.name}"</span> }
        </Placed>
      }
    </div>
  </div>
}

// A mark for each real hour, by the ship's clocks. So an hour that's skipped has none, and one
// that's repeated has two.
pub view HourRow(range: Span) {
  <div class="chart-row" aria-hidden="true">
    <span class="row-title">"Hour"</span>
    <div class="hours">
      for index, day in dashboard.calendar.days if day.span.overlaps(range) key index {
        for minute in day.span.from..day.span.to by hour {
          shown = day.clock_time(minute) / hour
          <Placed
            span={Span { from: minute, to: minute + hour }}
            range={range}
            class="hour"
            class.third={shown % 3 == 0}
            class.sixth={shown % 6 == 0}
          >
            <span>{shown.zero_pad(2)}</span>
          </Placed>
        }
      }
    </div>
  </div>
}

pub view DutyRows(person: Person, range: Span) {
  live blocks = blocks_of(person, dashboard.calendar).filter(block => block.span.overlaps(range))

  <div class="chart-row">
    <span class="row-title">"Duties"</span>
    <div>
      for index, row in rows_of(hide(@blocks, dashboard.hidden_kinds)) key index {
        <div class="duties">
          for block in row key block { <DutyBlock block={block} range={range}/> }
        </div>
      }
    </div>
  </div>
}

view DutyBlock(block: Block, range: Span) {
  live title = title_of(block.job)
  live words = "{@title}, {times_text(block.span)}"

  if block.span.part_in(range) is some(span) {
    <Placed
      span={span}
      range={range}
      class="duty {look_of(block.job)}"
      role="img"
      tabindex="0"
      aria-label={@words}
      data-tip={@words}
    >
      <span>{@title}</span>
    </Placed>
  }
}

pub view RestRow(work: Stretches, range: Span) {
  <div class="chart-row">
    <span class="row-title">"Each rest"</span>
    <div class="rests">
      for rest in work.gaps(dashboard.calendar.end()).spans key rest {
        span = rest.part_in(range) else continue
        words = "{length_text(rest.length())} of rest, {times_text(rest)}"
        <Placed
          span={span}
          range={range}
          class="rest"
          class.proper={rest.length() >= dashboard.limits.unbroken}
          role="img"
          tabindex="0"
          aria-label={words}
          data-tip={words}
        >
          <span>{length_text(rest.length())}</span>
        </Placed>
      }
    </div>
  </div>
}

// Names the duties in the window, since many are too brief to carry their own names.
pub view DutyKey(person: Person, window: Span) {
  live blocks = hide(blocks_of(person, dashboard.calendar), dashboard.hidden_kinds)

  <ul class="key" id="duty-key" aria-label="Duties in the window">
    <li class="muted" aria-hidden="true">"In the window:"</li>
    for (job, minutes) in minutes_by_job(@blocks, window) key job {
      <li>
        <span class="swatch {look_of(job)}"></span>
        {title_of(job)}" "
        <strong>{length_text(minutes)}</strong>
      </li>
    }
  </ul>
}

fn title_of(job: Job?) -> Str { job?.title else "Hidden duties" }

fn look_of(job: Job?) -> HtmlName {
  if job is some(known) { "kind-{known.kind.name}" } else { "unnamed" }
}

fn times_text(span: Span) -> Text {
  "{dashboard.calendar.time_text(span.from)} to {dashboard.calendar.time_text(span.to)}"
}
