// The ship's standing orders: each role's daily routine, and the extra work that a port brings.
import ../rules/limits { hour }
import ./crew { Job, Role }
import ./itinerary { DayPlan }

// Its times are minutes past the day's midnight, and may run into the next day.
pub data Shift { job: Job, from: Int, to: Int }

// Takes times as they're written on a roster, so 630 is 06:30, and 2500 is 01:00 the next morning.
fn shift(job: Job, from: Int, to: Int) -> Shift {
  Shift { job, from: from / 100 * hour + from % 100, to: to / 100 * hour + to % 100 }
}

// `seat` tells apart the people in a role, who are split into watches or into two teams.
pub fn routine(role: Role, seat: Int) -> List<Shift> {
  is_early = seat % 2 == 0
  match role {
    :officer => watches(:bridge_watch, seat)
    :engineer => watches(:engine_watch, seat)
    :seafarer => [shift(:deck_work, 700, 1200), shift(:deck_work, 1300, 1800)]
    :guard if is_early => [shift(:patrol, 700, 1200), shift(:patrol, 1400, 1900)]
    :guard => [shift(:patrol, 1700, 2200), shift(:patrol, 2300, 2800)]
    :fitter => [shift(:repairs, 800, 1200), shift(:repairs, 1300, 1830)]
    :cook | :dishwasher if is_early => [shift(:breakfast, 600, 1000), shift(:dinner, 1600, 2200)]
    :cook | :dishwasher => [shift(:lunch, 1000, 1430), shift(:dinner, 1700, 2300)]
    :baker => [shift(:baking, 2100, 2500), shift(:baking, 2530, 3100)]
    :waiter if is_early => [shift(:breakfast, 630, 1030), shift(:dinner, 1700, 2230)]
    :waiter => [shift(:lunch, 1100, 1500), shift(:dinner, 1730, 2330)]
    :bartender => [shift(:bar, 1200, 1600), shift(:bar, 1900, 2500)]
    :steward => [shift(:cabins, 730, 1400), shift(:turndown, 1730, 2130)]
    :launderer => [shift(:laundry, 800, 1300), shift(:laundry, 1400, 1900)]
    :performer => [shift(:rehearsal, 1300, 1630), shift(:show, 1830, 2330)]
    :host => [shift(:tour_desk, 900, 1300), shift(:tour_desk, 1600, 2100)]
  }
}

// A watchkeeper has four hours on and eight off, and does the paperwork after the day watch.
fn watches(job: Job, seat: Int) -> List<Shift> {
  first = seat % 3 * 400
  paperwork = if first == 0 { 1600 } else { first + 400 }
  [
    shift(job, first, first + 400),
    shift(job, first + 1200, first + 1600),
    shift(:inspections, paperwork, paperwork + 130),
  ]
}

// A shift for which some of the people in these roles are called.
pub data Call { shift: Shift, roles: List<Role> }

fn call(job: Job, from: Int, to: Int, roles: List<Role>) -> Call {
  Call { shift: Shift { job, from, to }, roles }
}

pub fn port_calls(plan: DayPlan) -> List<Call> {
  (arrives, departs) = (plan.arrives, plan.departs)
  match plan.kind {
    :sea => []
    :docked => in_every_port(plan)
    :tender => in_every_port(plan) + [
      call(:tenders, arrives - 30, arrives + 4 * hour, [:seafarer, :officer]),
      call(:tenders, departs - 3 * hour, departs + hour, [:seafarer]),
    ]
    :late => in_every_port(plan) + [
      call(:deck_party, departs - hour, departs + 3 * hour, [
        :bartender, :performer, :waiter, :host,
      ]),
      call(:buffet, departs, departs + 150, [:cook, :dishwasher]),
    ]
    :turnaround => in_every_port(plan) + [
      // The guests' bags are collected on the night before.
      call(:luggage, -90, 90, [:steward, :launderer, :seafarer]),
      call(:changeover, arrives + 30, 15 * hour, [:steward, :launderer]),
      call(:stores, arrives + 90, arrives + 5 * hour, [:cook, :dishwasher, :bartender]),
      call(:bunkering, arrives + hour, arrives + 5 * hour, [:engineer, :fitter]),
    ]
  }
}

fn in_every_port(plan: DayPlan) -> List<Call> {
  (arrives, departs) = (plan.arrives, plan.departs)
  [
    call(:mooring, arrives - hour, arrives + 30, [:officer, :seafarer]),
    call(:mooring, departs - 45, departs + 30, [:officer, :seafarer]),
    call(:standby, arrives - hour, arrives + 15, [:engineer, :fitter]),
    call(:standby, departs - hour, departs + 30, [:engineer, :fitter]),
    call(:gangway, departs - 3 * hour, departs, [:guard]),
    call(:early_breakfast, arrives - hour, arrives + 90, [:waiter, :cook]),
    call(:tours, arrives, arrives + 150, [:host, :performer]),
  ]
}

// Work that nobody planned, and the chance that it comes on any one night.
pub data Surprise { call: Call, chance: F64 }

pub const surprises: List<Surprise> = [
  Surprise { call: call(:alarm, 2 * hour, 3 * hour + 30, [:fitter]), chance: 0.14 },
  Surprise { call: call(:disturbance, hour, 2 * hour + 15, [:guard]), chance: 0.12 },
  Surprise { call: call(:deep_clean, 0, 3 * hour, [:dishwasher, :steward]), chance: 0.04 },
]
