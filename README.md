# quickest

A Stet package that finds the quickest way to empty a network, such as a venue or a backlog. You give it supplies, exits, transit times, per-tick capacities and waiting limits. It returns the earliest finish, the departures for each edge and tick, the arrival curve, and the bottleneck that rules out finishing sooner.

Add it to your program with `stet add PATH/TO/THIS/FOLDER flows/quickest`.

```stet
import flows/quickest { Network, solve }

fn main() {
  var network = Network.new()
  hall = network.add_node(supply: 10)
  landing = network.add_node(waiting_limit: 2)
  street = network.add_exit()
  stairs = network.add_edge(hall, landing, transit: 2, capacity: 5)
  _ = network.add_edge(landing, street, transit: 1, capacity: 3)

  match solve(network, horizon_limit: 100) {
    :finished(plan) => {
      Console.print("empty at tick {plan.schedule.finish}")
      Console.print("down the stairs: {plan.schedule.departures.map(row => row[stairs])}")
      Console.print("out so far: {plan.schedule.delivered}")
      if plan.bottleneck is some(bottleneck) {
        for full in bottleneck.full_edges {
          Console.print("edge {full.edge} is the limit in ticks {full.ticks.first} to {full.ticks.last}")
        }
      }
    }
    :horizon_reached(bottleneck) => Console.print("at most {bottleneck.at_most} get out in time")
  }
}
```
```text
empty at tick 6
down the stairs: [3, 3, 3, 1, 0, 0, 0]
out so far: [0, 0, 0, 3, 6, 9, 10]
edge 1 is the limit in ticks 2 to 4
```

demo/main.stet clears a theater and prints its whole schedule. Build it with `stet build demo/main.stet -o tmp/demo`, and run `tmp/demo`.

## The network
- Quantities and times are whole numbers. Nodes, edges and ticks are numbered from 0.
- An edge goes one way. Up to `capacity` units can set out in each tick. They arrive `transit` ticks later, which may be 0, and can go on in that same tick.
- A `waiting_limit` is how many units may stay at a node from one tick to the next, **including its own supply**. Units that pass straight through don't count. By default there's no limit.
- An exit takes any number of units, and none comes back.
- A negative number, an unknown node, or supplies that overflow an Int fail with `InvalidInput`.

## The answer
`solve` returns `:finished(plan)` if everything can be out by tick `horizon_limit`, and otherwise `:horizon_reached(bottleneck)`. A plan has a `schedule` and, unless it finishes at tick 0, a `bottleneck` for the tick before its finish.

| Schedule | |
|-|-|
| `finish` | The tick at which the last unit is out. Each list covers ticks 0 to `finish`. |
| `departures[tick][edge]` | The units that set out along the edge. |
| `waiting[tick][node]` | The units that stay at the node until the next tick. |
| `traveling[tick]` | The units that are on edges when the tick ends. |
| `delivered[tick]` | The arrival curve: all that are out so far. It's as high as it can be at every tick. |

A schedule doesn't minimize the distance traveled, so a unit with time to spare may take a longer route than it needs.

| Bottleneck | |
|-|-|
| `horizon`, `at_most` | No more than `at_most` units can be out by tick `horizon`, which is less than the supply. |
| `full_edges`, `full_nodes` | The capacities and waiting limits that are in the way, each with a run of ticks. If there are none, the held nodes have no route that's short enough. |
| `held_nodes` | The nodes whose supply has to pass those limits. |
| `cleared_nodes` | The other nodes with a supply. Those supplies and the limits above add up to `at_most`. |
| `holds_forever` | If true, no later horizon would deliver more. If false, one may or may not. |

Where several bottlenecks are equally tight, you get the one nearest the exits, so widening it may only reveal the next.

## Speed
The search adds a copy of the network for each tick, and stops at the finish, at the horizon limit, or once it finds that more ticks can't help. Memory grows with (nodes + edges) × ticks, so use the horizon limit to bound it. These rough times are from bench/main.stet, which peaks at about 460 MB.

| Network | Nodes | Edges | Ticks | Time |
|-|-:|-:|-:|-:|
| A full floor | 904 | 3,484 | 735 | 0.2 s |
| A few crowded halls on that floor | 904 | 3,484 | 771 | 5 s |
| A district | 10,012 | 39,612 | 959 | 7 s |
| A long queue | 5 | 9 | 833,339 | 0.5 s |
| A burst held in a line of buffers | 12 | 11 | 10,010 | 19 s |

The last is the slow kind: when units have to wait a long time on their way, the time grows with the square of the ticks.

## What's proved, checked and tested
**Proved:**
- In any timetable, the units waiting, traveling and delivered add up to the supply at every tick.
- No timetable that keeps the limits delivers more than can cross a cut between the supplies and the exits.
- Exactly the inputs listed above are refused, and a refusal leaves the network as it was.

**Checked on every call.** The search itself isn't proved. `solve` checks its answer, and panics if it's wrong. It's proved that an answer which passes has these properties, in the terms of core/rules.stet:
- The schedule exceeds no capacity or waiting limit, and gets everything out. Its counts follow from its departures, and add up to the supply at every tick.
- No schedule finishes sooner. If the horizon limit was reached, none finishes within it.
- No schedule delivers more than `at_most` by the bottleneck's horizon, or ever if it `holds_forever`.

**Only tested,** mostly against a plain maximum flow on thousands of random networks:
- The search ends, and its answer passes the check.
- The arrival curve is the highest possible before the finish too.
- A bottleneck's lists of edges and nodes block every route, and add up to `at_most`.
- Nothing is sent round a loop that takes no time.
