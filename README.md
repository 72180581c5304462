# quickest

A Stet package that finds the quickest way to empty a network, such as a venue or a backlog. You give it supplies, exits, transit times, per-tick capacities and waiting limits. It returns the earliest finish, the departures for each edge and tick, the arrival curve, and the bottleneck that rules out finishing sooner. A second call also gives directions: who goes which way, with no needless travel.

Add it to your program with `stet add PATH/TO/THIS/FOLDER flows/quickest`.

```stet
import flows/quickest { Network, solve }

fn main() {
  var network = Network.new()
  hall = network.add_node(supply: 10)
  landing = network.add_node(waiting_limit: 2)
  street = network.add_exit()
  stairs = network.add_edge(hall, landing, transit: 2, capacity: 5)
  _ = network.add_edge(landing, street, transit: 1, capacity: 3)

  match solve(network, horizon_limit: 100) {
    :finished(plan) => {
      Console.print("empty at tick {plan.schedule.finish}")
      Console.print("down the stairs: {plan.schedule.departures.map(row => row[stairs])}")
      Console.print("out so far: {plan.schedule.delivered}")
      if plan.bottleneck is some(bottleneck) {
        for full in bottleneck.full_edges {
          Console.print("edge {full.edge} is the limit in ticks {full.ticks.first} to {full.ticks.last}")
        }
      }
    }
    :horizon_reached(bottleneck) => Console.print("at most {bottleneck.at_most} get out in time")
  }
}
```
```text
empty at tick 6
down the stairs: [3, 3, 3, 1, 0, 0, 0]
out so far: [0, 0, 0, 3, 6, 9, 10]
edge 1 is the limit in ticks 2 to 4
```

demo/main.stet clears a theater and prints its whole schedule, and its routes. Build it with `stet build demo/main.stet -o tmp/demo`, and run `tmp/demo`.

## The network
- Quantities and times are whole numbers. Nodes, edges and ticks are numbered from 0.
- An edge goes one way. Up to `capacity` units can set out in each tick. They arrive `transit` ticks later, which may be 0, and can go on in that same tick.
- **Warning: opposite edges don't share a capacity.** A schedule may use both in the same tick, and so overfill a real two-way corridor.
- A `waiting_limit` is how many units may stay at a node from one tick to the next, **including its own supply**. Units that pass straight through don't count. By default there's no limit.
- **Warning: a node that starts over its waiting limit has to shed the excess at once.** A room of 100 with a limit of 20 never empties unless 80 can leave at tick 0. If its own crowd may stay, give it a limit of at least its supply.
- A `priority` says how urgent a node's supply is, and higher is more urgent. By default it's 0. It only matters to [directions](#priorities).
- An exit takes any number of units, and none comes back.
- A negative number, an unknown node, or supplies that overflow an Int fail with `InvalidInput`.

## The answer
`solve` returns `:finished(plan)` if everything can be out by tick `horizon_limit`, and otherwise `:horizon_reached(bottleneck)`, with no partial schedule. A plan has a `schedule` and, unless it finishes at tick 0, a `bottleneck` for the tick before its finish.

| Schedule | |
|-|-|
| `finish` | The tick at which the last unit is out. Each list covers ticks 0 to `finish`. |
| `departures[tick][edge]` | The units that set out along the edge. |
| `waiting[tick][node]` | The units that stay at the node until the next tick. |
| `traveling[tick]` | The units that are on edges when the tick ends. |
| `delivered[tick]` | The arrival curve: all that are out so far. It's as high as it can be at every tick. |

`solve` doesn't minimize travel, so a unit with time to spare may take a longer route than it needs, or go round a loop where it could have waited. To avoid that, ask for [directions](#directions).

| Bottleneck | |
|-|-|
| `horizon`, `at_most` | No more than `at_most` units can be out by tick `horizon`, which is less than the supply. |
| `full_edges`, `full_nodes` | The capacities and waiting limits that are in the way, each with a run of ticks. If there are none, the held nodes have no route that's short enough. |
| `held_nodes` | The nodes whose supply has to pass those limits. |
| `cleared_nodes` | The other nodes with a supply. Those supplies and the limits above add up to `at_most`. |
| `holds_forever` | If true, no later horizon would deliver more. If false, one may or may not. |

Where several bottlenecks are equally tight, you get the one nearest the exits, so widening it may only reveal the next.

**Warning: if a room starts too far over its waiting limit, `at_most` doesn't mean that any schedule keeps the limits.** It's the most that could get out if the units left behind took up no room.

## Directions
`give_directions` has the same refusals, finish, arrival curve and bottleneck as `solve`. It returns `:finished(directions)`, with a `schedule`, a `bottleneck`, `groups` and `routes`, or else `:horizon_reached(bottleneck)`. For the network above:

```stet
if give_directions(network, horizon_limit: 100) is :finished(directions) {
  for route in directions.routes {
    Console.print("{route.units} from node {route.start} by edges {route.edges}")
  }
}
```
```text
10 from node 0 by edges [0, 1]
```

Of all the schedules that keep the limits and have that arrival curve, you get one with the least travel, and of those, one with the fewest crossings. Travel is units times transit, summed over all departures, so waiting isn't travel. A crossing is one unit setting out along one edge.

| Group | Units that start at the same node and make the whole trip together |
|-|-|
| `start`, `units` | Their node, and how many they are. |
| `steps` | Each has an `edge`, and the `tick` of setting out along it. Between steps, the group waits where it is. |
| `exit`, `out_at` | Where and when it's out. |

Every node is first come, first served: no unit leaves it in an earlier tick than one that got there in an earlier tick. Its own supply was there before all others, and a unit that comes back joins the queue anew. No two groups have the same steps. They're in order of `start`, then of `out_at`, then of their steps, by edge and then tick.

| Route | For the signs. There's one for each list of edges that some group follows |
|-|-|
| `start`, `edges`, `units` | The node, the edges from it to an exit, and how many go that way. |
| `first_departure`, `last_out` | The tick at which the first sets out, and the tick at which the last is out. |

Routes are in order of `start`, then most units first, then of their edges.

### Priorities
To put a ward ahead of an office, add it with `network.add_node(supply: 2, priority: 1)`. A unit keeps the priority of its starting node for its whole trip, so a priority on a node with no supply does nothing. Of the units that get to a node in the same tick, none leaves in an earlier tick than one of higher priority.

Of the units that leave a node in the same tick, none takes an edge with a longer way out than one of lower priority does. An edge's way out is the least total transit from setting out along it to any exit, ignoring queues and using no edge of capacity 0. Of two that take as long, the one with fewer edges is shorter.

**Warning: a priority doesn't promise who is out first.**
- Nobody jumps a queue. An urgent unit still waits behind those that got to a node in an earlier tick, and behind the node's own supply.
- A way out is only the best case. The shorter one may have a queue further on, or the schedule may turn off it. And an urgent unit whose turn comes first may have to leave by a slow edge, a tick before a quick one is free.
- Only the groups and routes can change. The schedule and the bottleneck stay as they are, so if the schedule empties the office before the ward sets out, a priority won't alter that.

If all units have the same priority, the directions are exactly those with no priorities.

## Speed
The search adds a copy of the network for each tick, and stops at the finish, at the horizon limit, or once it finds that more ticks can't help. Memory grows with (nodes + edges) × ticks, so use the horizon limit to bound it. Ticks in which units only travel count too. Directions keep that bound, apart from the groups and routes themselves. These rough times are from bench/main.stet, which peaks at about 460 MB for `solve`.

| Network | Nodes | Edges | Ticks | `solve` | `give_directions` |
|-|-:|-:|-:|-:|-:|
| A full floor | 904 | 3,484 | 735 | 0.1 s | 40 s |
| A few crowded halls on that floor | 904 | 3,484 | 771 | 4 s | 30 s |
| Those halls in thousandths, with uneven capacities | 904 | 3,484 | 709 | 5 s | 2 minutes |
| A tangle | 2,000 | 7,980 | 514 | 0.2 s | 80 s |
| A district | 10,012 | 39,612 | 959 | 5 s | many minutes |
| A long queue | 5 | 9 | 833,339 | 0.6 s | 3 s, and 680 MB |
| A burst held in a line of buffers | 12 | 11 | 10,010 | 1 s | 1 s |
| Two rooms that share a hall | 4 | 3 | 20,001 | 0.2 s | 0.3 s |
| Many rooms around one exit | 20,001 | 20,000 | 1 | 0.1 s | 0.1 s |

Either call takes about a second or less for each of these, which are in test/: a stadium of 64 sections of 900, three rooms of 60,000, a conveyor with 300 feeders, 2,000 rooms that empty into one hall, and a backlog of 500,000 on a trip of 86,400 ticks.

**These kinds are still slow:**
- **Directions where there are many routes of different lengths,** as on the floors and the tangle above. `give_directions` runs `solve`, and then a second search, which can take hundreds of times as long. Uneven capacities make that about four times worse.
- **A few large crowds that compete for a large floor.** `solve` takes up to 10 s on other layouts of the halls above.
- **Very long queues that several doors draw on.** A few rooms with narrow passages, over 100,000 ticks, usually take about a second. But one random layout in fifty took over 3 s, and the worst of 400 took 16 s. 2,000 rooms that share two halls take 5 to 10 s.
- **A loop whose feeders can each hold a few units.** With 400 feeders, directions can take about 10 s.

In these kinds, time can grow faster than the size does. Directions also take time and memory for each step of each group. Priorities can add steps, by sending many small groups along a way of many edges, but cost nothing else noticeable.

## What's proved and tested
No proof here says how much time or memory a call takes, and all of them suppose that neither runs out. They also rest on the definitions being what you mean. core/rules.stet defines a schedule and its limits, and is tested against a model that doesn't use it. Bottlenecks, groups, ways out and routes are defined in core/bottleneck.stet, core/trips.stet, core/ways.stet and core/routes.stet.

### `solve`
**Proved** for every network and horizon limit. The claims are at the top of `solve`, and in core/network.stet.
- A node or an edge is refused just when it has a negative number, names an unknown node, or makes the supplies overflow an Int. A refusal leaves the network as it was.
- `solve` ends with an answer, and only fails if the horizon limit is negative. It doesn't panic, unless one call runs 2^63 searches, which would take centuries.
- The schedule exceeds no capacity or waiting limit, and gets everything out. Its counts follow from its departures, and add up to the supply at every tick.
- No other schedule that keeps the limits finishes sooner, or has more units out at any tick. If the horizon limit was reached, none finishes within it.
- Nothing is sent round a loop that takes no time.
- A bottleneck's `at_most` is less than the supply, and no schedule has more out by its `horizon`, or ever if it `holds_forever`.
- A plan has exactly `at_most` out in the tick before its finish. If the horizon limit was reached, that many could get out if the rest took up no room. With the rest in the way, it may be fewer.
- Every journey from a held node that gets to an exit by the `horizon`, or at any time if it `holds_forever`, uses a full edge or node in one of its listed ticks. Those limits and the cleared supplies add up to `at_most`. Each node with a supply is either cleared or held.

`solve` also checks its schedule and its bottleneck on every call, and it's proved that those checks pass.

**Only tested,** mostly against a plain maximum flow on thousands of random networks of up to about 50 nodes:
- The search stops early when more ticks can't help, and then says `holds_forever`. The proof would let it run on to the horizon limit.
- The bottleneck is the one nearest the exits, its lists are in order, and its runs of ticks are as long as they can be.
- A bottleneck lists nothing needless: each limit, in each of its ticks, is the only listed one on some journey. The proof would let it list any waiting limit of 0.
- A plan's own schedule fills the edges and nodes that its bottleneck calls full.
- The same network always gives the same answer.
- A refusal gives the right case of `InvalidInput`.
- Memory grows with (nodes + edges) × ticks. tests/memory.tests allows 500 bytes for each, and a megabyte besides.
- The scripts in test/ limit the time for one network of 10,000 nodes, one of 833,000 ticks and the uneven halls, and for random uneven floors, crowded halls and long edges. Their limits are several times what each takes, and other shapes may be slower.

### `give_directions`
**Checked on every call.** Its searches for the least travel and the shortest ways out aren't proved, and nor is the forming of groups. So it checks them, and would panic if any were wrong. It's proved that any directions that it returns keep these rules:
- The schedule has the same finish and arrival curve as `solve`'s. It exceeds no capacity or waiting limit, gets everything out, and sends nothing round a loop that takes no time. Its counts follow from its departures, and add up to the supply at every tick.
- No other schedule that keeps the limits and has that curve has less travel, or as much travel and fewer crossings.
- Each node's groups add up to its supply. Each group's steps lead from its node to its exit, none sets out before the group has arrived, and the last ends at `out_at`. Together the groups make exactly the schedule's departures.
- Nobody jumps a queue: no unit leaves a node in an earlier tick than one that got there sooner, whatever their priorities.
- Of the units that get to a node in the same tick, none leaves in an earlier tick than one whose starting node has a higher priority. That doesn't promise that an urgent unit is out first, or even as soon as it would be with no priority.
- Of the units that leave a node in the same tick, none takes an edge with a longer way out than one of lower priority does.

**Proved** of every call that doesn't panic:
- It fails just when the horizon limit is negative. It reaches the limit just when `solve` does, and always has the same bottleneck.
- There's exactly one route for each list of edges that a group follows. It has those groups' starting node, their total units, their first departure and their last tick out.

**Only tested,** mostly against a plain least-cost flow on thousands of random networks of up to about 50 nodes:
- It ends, and its checks pass, so that every network gets an answer. That includes supplies that fill an Int.
- No two groups have the same steps, and the groups and routes are in order.
- The same network always gives the same directions, and a refusal gives the right case of `InvalidInput`.
- Priorities change no schedule, no bottleneck and no answer of `solve`.
- If all units have the same priority, the directions are those with none.
- Memory keeps the bound for `solve`. tests/memory.tests adds 200 bytes for each group and route, and 50 for each of their steps and edges.
- test/stadium.stet gives directions for the stadium within a minute, with priorities and without. Other scripts there allow 15 s for rooms, halls, long edges and conveyors, or 40 s if a conveyor's feeders can hold units.
