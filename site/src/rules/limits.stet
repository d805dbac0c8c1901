// The company's rest limits. All lengths are in minutes.
import json { Json }

pub const hour = 60
pub const full_day = 24 * hour
pub const full_week = 7 * full_day

pub table Rule | title: Str             | short_title: Str | window: Size {
  daily        | "Rest in any 24 hours" | "24 hours"       | full_day
  weekly       | "Rest in any 7 days"   | "7 days"         | full_week
  unbroken     | "Unbroken daily rest"  | "Unbroken"       | full_day
}

pub type WithinDay = Int where 1 <= it <= full_day
pub type WithinWeek = Int where 1 <= it <= full_week

// The defaults are the figures in the Maritime Labour Convention.
pub data Limits {
  daily: WithinDay = 10 * hour,
  weekly: WithinWeek = 77 * hour,
  unbroken: WithinDay = 6 * hour,
}

pub Limits is Json

pub fn Limits.least(self, rule: Rule) -> Int {
  match rule {
    :daily => @daily
    :weekly => @weekly
    :unbroken => @unbroken
  }
}

pub fn Limits.set(edit self, rule: Rule, least: Int) {
  require 1 <= least <= rule.window

  match rule {
    :daily => @daily = least
    :weekly => @weekly = least
    :unbroken => @unbroken = least
  }
}
