// Holds priorities to what they mustn't change, on random networks.

import codec
import quickest { Network, give_directions }
import random
import sha256
import ./directions_model { mostly_instant_network }
import ./model { crowded_network, random_network }

fn network_of_any_kind(edit rng: random.Rng) -> Network {
  match rng.below(3) {
    0 => random_network(edit rng)
    1 => crowded_network(edit rng)
    else => mostly_instant_network(edit rng)
  }
}

// The other tests let a tie go either way. This fingerprint pins the ties too, and was taken before
// there were priorities.
test "directions are exactly what they were before there were priorities" {
  var rng = random.new(0), answers = sha256.Sha256.new()
  for _ in 0..600 {
    :finished(found) = give_directions(network_of_any_kind(edit rng), 100) else continue
    answers.add("{found.schedule.departures} {found.groups} {found.routes}")
  }

  expect codec.hex(answers.digest()[..8]) == "fd0f7b78ee2215e6"
}
