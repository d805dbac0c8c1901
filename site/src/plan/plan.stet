// A plan: an ordered list of changes, and the voyage that they lead to.
import ../ship/voyage { Voyage }
import ./changes { Change, DrillMove, has_same_duties, has_same_work }

pub type Plan {
  pub readonly original: Voyage,
  pub readonly changes: List<Change>,
  pub readonly voyage: Voyage,
}
  // A plan never loses or invents work.
  claim has_same_work(@voyage, @original)
  // While it lists no part, every duty is whole, even if a part was taken back.
  claim @changes.any(change => change.divides()) or has_same_duties(@voyage, @original)

// `dropped` has the indexes of the changes that weren't allowed when their turn came, which the
// plan leaves out.
pub data Replayed { plan: Plan, dropped: List<Int> }

// Makes each of `changes` in turn.
pub fn replay(original: Voyage, changes: [Change]) -> Replayed {
  claim identical(result.plan.original, original)
  claim if changes.is_empty() { identical(result.plan.voyage, original) }

  var plan = Plan { original, changes: [], voyage: original }, dropped = List<Int>()
  for index, change in changes {
    if not plan.add(change) { dropped.push(index) }
  }

  Replayed { plan, dropped }
}

// Returns false, and changes nothing, if the change isn't allowed.
pub fn Plan.add(edit self, change: Change) -> Bool {
  claim result == change.is_allowed(old @voyage)
  claim if result and change.made_to(old @voyage) returns next { identical(@voyage, next) }
  claim if not result { identical(self, old self) }
  claim identical(@original, old @original)

  if not change.is_allowed(@voyage) { return false }
  @voyage = change.made_to(@voyage)
  match change {
    :handover(_) => @changes.push(change)
    :drill_move(move) => list_move(edit @changes, move, @original)
  }

  true
}

// A drill has one place in the list, for as long as it's away from its original time.
fn list_move(edit changes: List<Change>, move: DrillMove, original: Voyage) {
  is_back = original.itinerary.drill_on(move.day)?.starts == move.starts
  match changes.find_where(change => change is :drill_move(other) and other.day == move.day) {
    some(at) if is_back => _ = changes.remove(at)
    some(at) => changes[at] = :drill_move(move)
    none => if not is_back { changes.push(:drill_move(move)) }
  }
}

// If a later change wouldn't be allowed without this one, returns the index of the first such, and
// changes nothing.
pub fn Plan.take_back(edit self, index: Int) -> Int? {
  require 0 <= index < @changes.size
  claim if result is not none { identical(self, old self) }

  // Otherwise it's as if the change had never been made, so a duty that it divided is whole again.
  spec others = (old @changes)[..index] + (old @changes)[index + 1..]
  claim if result is none and replay(old @original, others) returns fresh {
    identical(self, fresh.plan)
  }

  shorter = replay(@original, @changes[..index] + @changes[index + 1..])
  if shorter.dropped.first() is some(blocked) { return blocked + 1 }
  self = take shorter.plan
  none
}
