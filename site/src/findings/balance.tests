import ../model { expected_balance }
import ../ship/crew { Department }
import ../ship/sample { random_voyage, sample_voyage, strict_limits }
import ../ship/voyage

// Days count from 1 here, as they do on the page.
fn usual_balance(number: Int, day: Int, group: Group = :everyone) -> Int {
  ClockTrials(voyage.invent(number)).balance(day - 1, group, Limits {})
}

test "under the usual limits, clock changes on each route have the balances that are known" {
  expect usual_balance(1, 19) == -6633 and usual_balance(1, 3) == 2392
  expect usual_balance(1, 20, group: :department(:deck)) == -320
  expect usual_balance(1, 19, group: :department(:guests)) == -1472
  expect usual_balance(2, 19) == -4157 and usual_balance(3, 7) == 0
}

test "the hour that Ben lost is all that the sample's clock change did" {
  trials = ClockTrials(sample_voyage())
  expect trials.balance(3, :everyone, Limits {}) == 1021
  expect trials.balance(3, :role(:cook), Limits {}) == 1021
  expect trials.balance(3, :department(:dining), Limits {}) == 0
}

fn expect_balances_as_modeled(cruise: Voyage, limits: Limits) {
  trials = ClockTrials(cruise)
  for event in cruise.itinerary.events() {
    :clock_change(day) = event else continue
    var total = 0
    for department in Department.all {
      theirs = cruise.crew.filter(person => person.role.department == department)
      modeled = expected_balance(day, theirs, cruise, limits)
      expect trials.balance(day, :department(department), limits) == modeled
      total += modeled
    }

    expect trials.balance(day, :everyone, limits) == total
  }
}

test "each department's balance is the model's, and they add up to the whole crew's" {
  set_time_limit(120s)
  (number, limits) = each((1, Limits {}), (2, Limits {}), (3, strict_limits))
  expect_balances_as_modeled(voyage.invent(number), limits)
}

test "each balance is the model's on a short voyage that's made at random" (seed: u32) {
  (cruise, limits) = random_voyage(seed)
  expect_balances_as_modeled(cruise, limits)
}
