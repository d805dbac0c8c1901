// Who pays for a plan.
import ../findings/crew_rest { Measured }
import ../rules/limits { Limits }
import ../rules/shortfalls { count_short }

// This person is short for so many minutes longer than without the plan.
pub data Loss { key person: Int, minutes: Int }

spec fn longer(before: Measured, after: Measured, limits: Limits) -> Int {
  count_short(after.rest.duties, limits, after.rest.end)
    - count_short(before.rest.duties, limits, before.rest.end)
}

// Returns everyone who's short for longer `after` than `before`, with the greatest loss first.
pub fn worse_off(before: [Measured], after: [Measured], limits: Limits) -> List<Loss> {
  require before.size == after.size
  claim every id in 0..before.size {
    result.any(loss => loss.person == id) == (longer(before[id], after[id], limits) > 0)
  }

  claim every loss in result {
    0 <= loss.person < before.size
      and loss.minutes == longer(before[loss.person], after[loss.person], limits)
  }

  var losses = List<Loss>()
  for person in 0..before.size {
    invariant every id in 0..person {
      losses.any(loss => loss.person == id) == (longer(before[id], after[id], limits) > 0)
    }

    minutes = after[person].rest.time_short(limits) - before[person].rest.time_short(limits)
    if minutes > 0 { losses.push(Loss { person, minutes }) }
  }

  losses.sorted_by(loss => -loss.minutes)
}
