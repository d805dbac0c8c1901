// What's read off the curves is true of the duties that they were drawn from.
part of shortfalls

proof fn merging_keeps_the_curve(
  curve: [Leg],
  merged: [Span],
  duties: [Span],
  rule: Rule,
  end: Int,
) {
  require every minute: Int { covers(merged, minute) == covers(duties, minute) }
  require is_curve_for(curve, merged, rule, end)
  claim is_curve_for(curve, duties, rule, end)

  prove every minute: Int {
    every amount: Int {
      has_rest(merged, rule, end, minute, amount) == has_rest(duties, rule, end, minute, amount)
    }
  } by {
    more_work_is_never_more_rest(merged, duties, minute + 1 - rule.window, minute + 1)
    more_work_is_never_more_rest(duties, merged, minute + 1 - rule.window, minute + 1)
  }
}

proof fn a_dip_is_a_broken_limit(
  span: Span,
  curve: [Leg],
  duties: [Span],
  rule: Rule,
  limits: Limits,
  end: Int,
) {
  require is_curve_for(curve, duties, rule, end)
  claim dips_in(span, curve, limits.least(rule)) == is_broken_in(span, duties, rule, limits, end)

  prove every minute: Int {
    breaks(duties, rule, limits, end, minute)
      == (rule.window - 1 <= minute < end
        and not has_rest(duties, rule, end, minute, limits.least(rule)))
  }
}

proof fn the_lowest_point_is_the_worst(
  point: Point,
  span: Span,
  curve: [Leg],
  duties: [Span],
  rule: Rule,
  end: Int,
) {
  require is_curve_for(curve, duties, rule, end)
  claim if is_lowest(point, curve, span) { is_worst(point, span, duties, rule, end) }

  prove has_rest(duties, rule, end, point.minute, 0)
}

proof fn curves_give_right_breaches(
  breaches: [Breach],
  span: Span,
  by_rule: [(Rule, List<Leg>)],
  duties: [Span],
  limits: Limits,
  end: Int,
) {
  require every entry in by_rule { is_curve_for(entry.1, duties, entry.0, end) }
  require every rule: Rule { by_rule.any(entry => entry.0 == rule) }
  require are_read_from(breaches, span, by_rule, limits)
  claim has_right_breaches(breaches, span, duties, limits, end)

  prove every entry in by_rule {
    dips_in(span, entry.1, limits.least(entry.0))
      == is_broken_in(span, duties, entry.0, limits, end)
  } by {
    a_dip_is_a_broken_limit(span, entry.1, duties, entry.0, limits, end)
  }

  prove every entry in by_rule {
    every breach in breaches {
      if is_lowest(breach.worst, entry.1, span) {
        is_worst(breach.worst, span, duties, entry.0, end)
      }
    }
  } by {
    the_lowest_point_is_the_worst(breach.worst, span, entry.1, duties, entry.0, end)
  }
}
