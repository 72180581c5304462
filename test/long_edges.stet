// Holds both calls to a few seconds where backlogs drain along very long edges.

import ./support/timed { a_few_seconds, check_curve, directions_within, schedule_within, venue }

fn check_a_days_trip() {
  network = venue([(500_000, none)], [(0, 1, 86_400, 1)])
  planned = schedule_within(a_few_seconds, network)
  check_curve(planned, finish: 586_399, tick => max(tick - 86_399, 0))
  if planned.departures[..500_000].any(row => row != [1]) { panic("one should set out each tick") }
  if directions_within(a_few_seconds, network).schedule.departures != planned.departures {
    panic("there's only one schedule")
  }
}

fn main() { check_a_days_trip() }
