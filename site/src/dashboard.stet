// What the page is looking at, and all that follows from it.
import json { Json }
import storage
import ./findings/incidents
import ./findings/selection { Group, Selection }
import ./rules/limits { Limits, Rule }
import ./rules/spans { Span }
import ./ship/routes { DayKind }
import ./ship/voyage { VoyageNumber }

data Settings { voyage_number: VoyageNumber = 1, limits: Limits = Limits {} }
Settings is Json

live settings = storage.slot("settings", Settings {})

pub var chosen = Selection {}

pub live limits = @settings.value.limits
pub live voyage_number = @settings.value.voyage_number
pub live cruise = voyage.invent(@voyage_number)
pub live calendar = @cruise.itinerary.calendar
pub live whole_voyage = Span { from: 0, to: @calendar.end() }

// Rest is checked against whole rosters, before any filter has a say.
pub live all_incidents = incidents.find(@cruise, @limits)
pub live shown_incidents = @chosen.pick(@all_incidents)
pub live shown_crew = @cruise.crew.filter(person => @chosen.group.has(person.role))
pub live shown_days = @chosen.days_of(@cruise.itinerary)

pub fn set_limit(rule: Rule, least: Int) { @settings.change(it => it.limits.set(rule, least)) }

pub fn reset_limits() { @settings.change(it => it.limits = Limits {}) }

pub fn sail(number: VoyageNumber) { @settings.change(it => it.voyage_number = number) }

// Choosing a group for a second time steps back out of it.
pub fn toggle_group(group: Group) {
  @chosen.group = if @chosen.group == group { group.parent() } else { group }
}

pub fn toggle_day_kind(kind: DayKind) {
  @chosen.day_kind = if @chosen.day_kind == kind { none } else { kind }
}

pub fn show_everything() { @chosen = Selection {} }
