import ../ship/sample { sample_voyage }
import ./incidents { sample_incidents }

fn ranked_jobs(hidden: [DutyKind]) -> List<(Job, Int)> {
  jobs = recurring_jobs(sample_voyage().crew)
  rank_jobs(jobs, sample_incidents(), hidden).map(row => (row.job, row.incidents))
}

test "only the jobs that recur are ranked" {
  expect ranked_jobs([]) == [(:dinner, 2), (:breakfast, 1), (:lunch, 1), (:bar, 1)]
  expect ranked_jobs([:drill]) == ranked_jobs([])
  expect ranked_jobs([:routine]) == []
}

test "events are ranked by the time that they cost" {
  ranked = rank_events(sample_voyage().itinerary.events(), sample_incidents())
  expect ranked.map(cost => (cost.event, cost.minutes, cost.incidents)) == [
    (:clock_change(3), 1021, 1), (:port_call(1), 899, 1), (:port_call(2), 899, 1),
    (:drill(2), 60, 1),
  ]
}

test "a drill lights up just the hour that it added" {
  lit = sample_incidents().flat_map(incident => Spotlight.event(:drill(2)).parts_of(incident))
  expect lit == [Span { from: 2 * full_day + 1319, to: 2 * full_day + 1379 }]
}
