test "work that a tick doesn't use is saved, and a gathering puts off the next" {
  var network = Network.new(), meter = Meter.new(head_start: 0)
  _ = network.add_exit()
  for _ in 0..10 { meter.add_tick(network) }

  meter.spend(10 * work_per_copy)
  expect meter.budget() is none
  meter.spend(1)
  expect meter.budget() == (10 * work_per_copy + 1) * reach

  meter.note_gathering(5 * reach)
  meter.spend(5)
  expect meter.budget() is none
  meter.spend(1)
  expect meter.budget() is not none
}
