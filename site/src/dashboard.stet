// What the page is looking at, and all that follows from it.
import json { Json }
import storage
import ./findings/balance { ClockTrials }
import ./findings/incidents
import ./findings/rankings { Spotlight }
import ./findings/selection { Group, Selection }
import ./plan/changes { Change }
import ./plan/plan { Plan, replay }
import ./plan/suggest { suggest }
import ./rules/limits { Limits, Rule }
import ./rules/spans { Span }
import ./ship/crew { DutyKind }
import ./ship/routes { DayKind }
import ./ship/voyage { VoyageNumber }

data Settings { voyage_number: VoyageNumber = 1, limits: Limits = Limits {} }
Settings is Json

live settings = storage.slot("settings", Settings {}, on.outside_change: follow_other_tab())

// Each voyage's changes are under its number.
data SavedPlans { by_voyage: Map<Int, List<Change>> = Map() }
SavedPlans is Json

live plans = storage.slot("plans", SavedPlans {}, on.outside_change: follow_other_tab())

// A change that couldn't be taken back, and the later one that needs it. Both are indexes.
pub data Refusal { change: Int, needed_by: Int }

// How many handovers "Suggest handovers" added, and for whom.
pub data Suggested { count: Int, group: Group }

pub var refusal: Refusal? = none
pub var suggested: Suggested? = none
pub var chosen = Selection {}
pub var hidden_kinds: List<DutyKind> = []
var open_id: Text? = none

// An event only means something on its own voyage, and another tab may change that at any time.
var spotlight_on_voyage: (Spotlight, VoyageNumber)? = none

pub live spotlight: Spotlight? = match @spotlight_on_voyage {
  some((lit, number)) if number == @voyage_number => lit
  else => none
}

pub live limits = @settings.value.limits
pub live voyage_number = @settings.value.voyage_number
pub live original = voyage.invent(@voyage_number)
live saved_changes: List<Change> = @plans.value.by_voyage.get(@voyage_number) else []
live replayed = replay(@original, @saved_changes)
pub live changes = @replayed.plan.changes
pub live dropped_count = @replayed.dropped.size
pub live are_plans_unreadable = @plans.is_unreadable

// Everything that's drawn follows the planned rosters.
pub live cruise = @replayed.plan.voyage
pub live calendar = @cruise.itinerary.calendar
pub live whole_voyage = Span { from: 0, to: @calendar.end() }

// Rest is checked against whole rosters, before any filter has a say.
pub live all_incidents = incidents.find(@cruise, @limits)
pub live shown_incidents = @chosen.pick(@all_incidents)
pub live shown_crew = @cruise.crew.filter(person => @chosen.group.has(person.role))
pub live shown_days = @chosen.days_of(@cruise.itinerary)
pub live opened = @all_incidents.first_where(incident => incident.id() == @open_id)

live clock_trials = ClockTrials(@cruise)

// A balance is over the whole voyage, whichever kind of day is chosen.
pub fn balance_on(day: Int) -> Int { @clock_trials.balance(day, @chosen.group, @limits) }

pub fn set_limit(rule: Rule, least: Int) { @settings.change(it => it.limits.set(rule, least)) }

pub fn reset_limits() { @settings.change(it => it.limits = Limits {}) }

pub fn sail(number: VoyageNumber) {
  @settings.change(it => it.voyage_number = number)
  @spotlight_on_voyage = none
  forget_news()
}

// This works on the newest saved plan, so that no change from another tab is lost.
fn edit_plan<R: Owned>(make_change: pure fn(edit Plan) -> R) -> R {
  (number, start) = (@voyage_number, @original)
  forget_news()
  @plans.change(it => {
    var newest = replay(start, it.by_voyage.get(number) else []).plan
    answer = make_change(edit newest)
    it.by_voyage[number] = newest.changes
    answer
  })
}

// Returns false if the change isn't allowed.
pub fn add_change(change: Change) -> Bool { edit_plan(it => it.add(change)) }

pub fn suggest_handovers() {
  (group, least) = (@chosen.group, @limits)
  count = edit_plan(it => suggest(edit it, group, least))
  @suggested = Suggested { count, group }
}

pub fn take_back(index: Int) {
  // If another tab has just changed the list, the index may be that of some other change.
  seen = @changes[index]
  later = edit_plan(it => if it.changes.get(index) == seen { it.take_back(index) } else { none })
  if later is some(needed_by) { @refusal = Refusal { change: index, needed_by } }
}

pub fn clear_plan(number: VoyageNumber) {
  forget_news()
  @plans.change(it => _ = it.by_voyage.swap_remove(number))
}

// Saves the plan as it stands, without whatever was dropped from it.
pub fn forget_dropped() {
  edit_plan(_ => {})
}

fn forget_news() {
  @refusal = none
  @suggested = none
}

fn follow_other_tab() {
  close_incident()
  forget_news()

  // A highlight that has gone with its voyage is forgotten, or it would come back with it.
  if @spotlight is none { @spotlight_on_voyage = none }
}

// Choosing a group for a second time steps back out of it.
pub fn toggle_group(group: Group) {
  @chosen.group = if @chosen.group == group { group.parent() } else { group }
}

pub fn toggle_day_kind(kind: DayKind) {
  @chosen.day_kind = if @chosen.day_kind == kind { none } else { kind }
}

pub fn show_everything() { @chosen = Selection {} }

pub fn toggle_spotlight(next: Spotlight) {
  @spotlight_on_voyage = if @spotlight == next { none } else { (next, @voyage_number) }
}

pub fn toggle_duty_kind(kind: DutyKind) {
  if @hidden_kinds.has(kind) {
    @hidden_kinds.retain(other => other != kind)
  } else {
    @hidden_kinds.push(kind)
  }

  if @spotlight is some(:job(job)) and @hidden_kinds.has(job.kind) { @spotlight_on_voyage = none }
}

pub fn open_incident(id: Str) { @open_id = id }

pub fn close_incident() { @open_id = none }
