// Spans of real time, counted in minutes since the voyage began.

// A span has the minute `from`, and stops just before the minute `to`.
pub data Span { from: Int, to: Int } where from <= to

pub fn Span.length(self) -> Int { @to - @from }

pub fn Span.has(self, minute: Int) -> Bool { @from <= minute < @to }

pub fn Span.overlaps(self, other: Span) -> Bool { max(@from, other.from) < min(@to, other.to) }

pub fn Span.part_in(self, window: Span) -> Span? {
  if not @overlaps(window) { return none }
  Span { from: max(@from, window.from), to: min(@to, window.to) }
}

pub spec fn is_in(span: Span, minute: Int) -> Bool { span.from <= minute < span.to }

pub spec fn covers(spans: [Span], minute: Int) -> Bool { spans.any(span => is_in(span, minute)) }

// A set of minutes, kept as unbroken stretches in order. No two of them overlap or even touch, so
// a minute is never counted twice, and a continuous run of minutes is never split in two.
pub type Stretches { pub readonly spans: List<Span> }
  claim every span in @spans { span.from < span.to }
  claim every later in 0..@spans.size {
    every earlier in 0..later { @spans[earlier].to < @spans[later].from }
  }

// Joins spans that overlap or touch. They may come in any order, and may be empty.
pub fn merge(spans: [Span]) -> Stretches {
  claim every minute: Int { covers(result.spans, minute) == covers(spans, minute) }

  ordered = spans.sorted_by(span => span.from)
  var joined = List<Span>()
  for at, span in ordered {
    invariant every minute: Int { covers(joined, minute) == covers(ordered[..at], minute) }
    invariant every done in joined {
      every next in ordered[at..] { done.from <= next.from }
    }

    if span.from == span.to { continue }
    if joined.last() is some(last) and span.from <= last.to {
      joined[joined.size - 1] = Span { from: last.from, to: max(last.to, span.to) }
    } else {
      joined.push(span)
    }
  }

  Stretches { spans: joined }
}

// Returns the minutes from 0 up to `end` that aren't in the set.
pub fn Stretches.gaps(self, end: Int) -> Stretches {
  claim every minute: Int {
    covers(result.spans, minute) == (0 <= minute < end and not covers(@spans, minute))
  }

  var gaps = List<Span>(), from = 0
  for span in @spans {
    to = min(span.from, end)
    if from < to { gaps.push(Span { from, to }) }
    from = max(from, span.to)
  }

  if from < end { gaps.push(Span { from, to: end }) }
  Stretches { spans: gaps }
}

// Returns the minutes from 0 up to `end` that are in this set and not in `other`.
pub fn Stretches.without(self, other: Stretches, end: Int) -> Stretches {
  claim every minute: Int {
    covers(result.spans, minute)
      == (0 <= minute < end and covers(@spans, minute) and not covers(other.spans, minute))
  }

  merge(@gaps(end).spans + other.spans).gaps(end)
}

// Returns whether `minute` is in the set, and the minute up to which that stays so. It looks no
// further than `horizon`.
pub fn Stretches.state_from(self, minute: Int, horizon: Int) -> (Bool, Int) {
  require minute < horizon
  claim minute < result.1 <= horizon
  claim every later in minute..result.1 { covers(@spans, later) == result.0 }

  index = @spans.partition_point(span => span.to <= minute)
  next = @spans.get(index) else return (false, horizon)
  if next.from <= minute { (true, min(next.to, horizon)) } else { (false, min(next.from, horizon)) }
}

pub fn Stretches.total_length(self) -> Int { @spans.sum(span => span.length()) }

pub fn Stretches.overlaps(self, other: Span) -> Bool {
  claim result == any minute in other.from..other.to { covers(@spans, minute) }

  prove every span in @spans {
    if span.overlaps(other) { covers(@spans, max(span.from, other.from)) }
  }

  @spans.any(span => span.overlaps(other))
}

pub fn Stretches.parts_in(self, window: Span) -> List<Span> {
  claim every minute: Int {
    covers(result, minute) == (covers(@spans, minute) and is_in(window, minute))
  }

  @spans.filter_map(span => span.part_in(window))
}

// Adding up the lengths of separate spans is the same as counting their minutes.
pub proof fn length_is_a_count(spans: [Span], end: Int) {
  require every later in 0..spans.size {
    every earlier in 0..later { spans[earlier].to <= spans[later].from }
  }

  require every minute: Int {
    if covers(spans, minute) { 0 <= minute < end }
  }

  claim spans.sum(span => span.to - span.from)
    == range_list(0, end).count(minute => covers(spans, minute))

  if spans.last() is some(last) {
    prove if last.from < last.to { covers(spans, last.from) and covers(spans, last.to - 1) }
    length_is_a_count(spans[..spans.size - 1], end)
    overlap_is_a_count(last, 0, end)
  }
}

pub proof fn overlap_is_a_count(span: Span, from: Int, to: Int) {
  claim range_list(from, to).count(minute => is_in(span, minute))
    == max(0, min(span.to, to) - max(span.from, from))
  decreases max(0, to - from)

  if from < to { overlap_is_a_count(span, from, to - 1) }
}
