// Clears a small theater, and prints who moves when, what keeps it from being quicker, and the
// routes to put on its signs.

import quickest { Bottleneck, Network, Route, Schedule, give_directions }

// The package knows nodes and edges by number, so the demo keeps their names.
type Venue { network: Network, places: List<Text>, passages: List<Text> }

fn theater() -> Venue {
  var network = Network.new(), passages = List<Text>()
  stalls = network.add_node(supply: 120)
  balcony = network.add_node(supply: 45)
  foyer = network.add_node(waiting_limit: 10)
  street = network.add_exit()
  alley = network.add_exit()
  for (name, from, to, transit, capacity) in [
    ("aisle", stalls, foyer, 1, 12),
    ("stairs", balcony, foyer, 3, 5),
    ("main doors", foyer, street, 1, 10),
    ("stage door", stalls, alley, 4, 4),
    ("fire escape", balcony, alley, 6, 2),
  ] {
    _ = network.add_edge(from, to, transit, capacity)
    passages.push(name)
  }

  Venue { network, places: ["stalls", "balcony", "foyer", "street", "alley"], passages }
}

fn print_schedule(venue: Venue, schedule: Schedule) {
  var heading: List<Text> = ["tick"]
  heading.extend(venue.passages)
  heading.append(["waiting", "traveling", "out"])
  Console.print(heading.join("  "))
  for tick, departures in schedule.departures {
    var counts: List<Int> = [tick]
    counts.extend(departures)
    counts.append([
      schedule.waiting[tick].sum(),
      schedule.traveling[tick],
      schedule.delivered[tick],
    ])
    cells = List.filled_by(counts.size, at => "{counts[at]}".pad_start(heading[at].size))
    Console.print(cells.join("  "))
  }
}

fn print_bottleneck(venue: Venue, found: Bottleneck) {
  Console.print("At most {found.at_most} can be out by tick {found.horizon}, because of:")
  for full in found.full_edges {
    Console.print(
      "  the {venue.passages[full.edge]}, in ticks {full.ticks.first} to {full.ticks.last}"
    )
  }

  for full in found.full_nodes {
    Console.print(
      "  the space at node {full.node}, in ticks {full.ticks.first} to {full.ticks.last}"
    )
  }
}

fn print_routes(venue: Venue, routes: [Route]) {
  Console.print("\nRoutes:")
  for route in routes {
    way = route.edges.map(edge => venue.passages[edge]).join(", then the ")
    times = "first sets out at tick {route.first_departure}, last is out at {route.last_out}"
    Console.print("  {route.units} from the {venue.places[route.start]} by the {way} ({times})")
  }
}

fn main() {
  venue = theater()
  match give_directions(venue.network, horizon_limit: 600) {
    :finished(plan) => {
      print_schedule(venue, plan.schedule)
      Console.print("\nAll {venue.network.total_supply} are out at tick {plan.schedule.finish}.")
      if plan.bottleneck is some(found) { print_bottleneck(venue, found) }
      print_routes(venue, plan.routes)
    }
    :horizon_reached(found) => print_bottleneck(venue, found)
  }
}
