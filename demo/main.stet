// Clears a small theater, and prints who moves when, and what keeps it from being quicker.

import quickest { Bottleneck, Network, Schedule, solve }

// The package knows nodes and edges by number, so the demo keeps the edges' names.
type Venue { network: Network, passages: List<Text> }

fn theater() -> Venue {
  var network = Network.new(), passages = List<Text>()
  stalls = network.add_node(supply: 120)
  balcony = network.add_node(supply: 45)
  foyer = network.add_node(waiting_limit: 10)
  street = network.add_exit()
  alley = network.add_exit()
  for (name, from, to, transit, capacity) in [
    ("aisle", stalls, foyer, 1, 12),
    ("stairs", balcony, foyer, 3, 5),
    ("main doors", foyer, street, 1, 10),
    ("stage door", stalls, alley, 4, 4),
    ("fire escape", balcony, alley, 6, 2),
  ] {
    _ = network.add_edge(from, to, transit, capacity)
    passages.push(name)
  }

  Venue { network, passages }
}

fn print_schedule(venue: Venue, schedule: Schedule) {
  var heading: List<Text> = ["tick"]
  heading.extend(venue.passages)
  heading.append(["waiting", "traveling", "out"])
  Console.print(heading.join("  "))
  for tick, departures in schedule.departures {
    var counts: List<Int> = [tick]
    counts.extend(departures)
    counts.append([
      schedule.waiting[tick].sum(),
      schedule.traveling[tick],
      schedule.delivered[tick],
    ])
    cells = List.filled_by(counts.size, at => "{counts[at]}".pad_start(heading[at].size))
    Console.print(cells.join("  "))
  }
}

fn print_bottleneck(venue: Venue, found: Bottleneck) {
  Console.print("At most {found.at_most} can be out by tick {found.horizon}, because of:")
  for full in found.full_edges {
    Console.print(
      "  the {venue.passages[full.edge]}, in ticks {full.ticks.first} to {full.ticks.last}"
    )
  }

  for full in found.full_nodes {
    Console.print(
      "  the space at node {full.node}, in ticks {full.ticks.first} to {full.ticks.last}"
    )
  }
}

fn main() {
  venue = theater()
  match solve(venue.network, horizon_limit: 600) {
    :finished(plan) => {
      print_schedule(venue, plan.schedule)
      Console.print("\nAll {venue.network.total_supply} are out at tick {plan.schedule.finish}.")
      if plan.bottleneck is some(found) { print_bottleneck(venue, found) }
    }
    :horizon_reached(found) => print_bottleneck(venue, found)
  }
}
