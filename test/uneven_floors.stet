// Holds `solve` to its time on floors whose capacities aren't round numbers.

import /bench/floors { floor, in_uneven_thousandths }
import ./support/timed { schedule_within }

fn check_a_few_halls() {
  network = in_uneven_thousandths(floor(side: 30, spacing: 200, crowd: 8000, exit_count: 4))
  finish = schedule_within(30s, network).finish
  if finish != 709 { panic("it finished at tick {finish}") }
}

fn main() { check_a_few_halls() }
