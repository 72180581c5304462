# quickest

This Stet package finds the quickest way to empty a network, such as a venue or a backlog. You say where the units start, where the exits are, how long and how wide each passage is, and how many units may wait at each place. There are two calls:

- `solve` returns the earliest finish, a schedule for every tick, and the bottleneck that rules out finishing sooner.
- `give_directions` also says who goes which way, with no needless travel. It takes longer.

## Try it
In an empty folder, start a program and add this package to it:

```sh
stet new . tool empty
stet add PATH/TO/THIS/PACKAGE flows/quickest
```

Replace src/main.stet with this program. It gets ten people out of a hall, by way of a small landing.

```stet
import flows/quickest { Network, give_directions, solve }

fn main() {
  var network = Network.new()
  hall = network.add_node(supply: 10)
  landing = network.add_node(waiting_limit: 2)
  street = network.add_exit()
  stairs = network.add_edge(hall, landing, transit: 2, capacity: 5)
  _ = network.add_edge(landing, street, transit: 1, capacity: 3)

  match solve(network, horizon_limit: 100) {
    :finished(plan) => {
      Console.print("empty at tick {plan.schedule.finish}")
      Console.print("down the stairs: {plan.schedule.departures.map(row => row[stairs])}")
      Console.print("out so far: {plan.schedule.delivered}")
      if plan.bottleneck is some(bottleneck) {
        for full in bottleneck.full_edges {
          ticks = "{full.ticks.first} to {full.ticks.last}"
          Console.print("edge {full.edge} is the limit in ticks {ticks}")
        }
      }
    }
    :horizon_reached(bottleneck) => Console.print("it can't be empty by tick {bottleneck.horizon}")
  }

  match give_directions(network, horizon_limit: 100) {
    :finished(directions) => {
      for route in directions.routes {
        Console.print("{route.units} from node {route.start} by edges {route.edges}")
      }
    }
    :horizon_reached(_) => Console.print("there are no directions")
  }
}
```

Then run it:

```sh
stet run
```
```text
empty at tick 6
down the stairs: [3, 3, 3, 1, 0, 0, 0]
out so far: [0, 0, 0, 3, 6, 9, 10]
edge 1 is the limit in ticks 2 to 4
10 from node 0 by edges [0, 1]
```

For a larger example, run `stet run demo/main.stet` in this package's folder. It clears a theater, and prints the whole schedule and the routes.

## The network
- Quantities and times are whole numbers. Nodes, edges and ticks are numbered from 0.
- An edge goes one way. Up to `capacity` units can set out in each tick. They arrive `transit` ticks later, which may be 0, and can go on in that same tick.
- **Warning: opposite edges don't share a capacity.** A schedule may use both in the same tick, and so overfill a real two-way corridor.
- A `waiting_limit` is how many units may stay at a node from one tick to the next, **including its own supply**. Units that pass straight through don't count. By default there's no limit.
- **Warning: a node that starts over its waiting limit has to shed the excess at once.** A room of 100 with a limit of 20 never empties unless 80 can leave at tick 0. If its own crowd may stay, give it a limit of at least its supply.
- A `priority` says how urgent a node's supply is, and higher is more urgent. By default it's 0. It only matters to [directions](#priorities).
- An exit takes any number of units, and none comes back.
- A negative number, an unknown node, or supplies that overflow an Int are refused with `InvalidInput`. It holds any number that was refused, and the network stays as it was.

## The answer
`solve` returns `:finished(plan)` if everything can be out by tick `horizon_limit`. Otherwise it returns `:horizon_reached(bottleneck)`, with no partial schedule.

A plan has a `schedule`, whose lists cover every tick from 0 to its finish:
- `finish` is the tick at which the last unit is out.
- `departures[tick][edge]` units set out along that edge.
- `waiting[tick][node]` units stay at that node until the next tick.
- `traveling[tick]` units are on edges when the tick ends.
- `delivered[tick]` units are out so far. This is the arrival curve, and it's as high as it can be at every tick.

`solve` doesn't minimize travel, so a unit with time to spare may take a longer route than it needs, or go round a loop where it could have waited. To avoid that, ask for [directions](#directions).

Unless it finishes at tick 0, a plan also has a `bottleneck`, for the tick before its finish:
- No more than `at_most` units can be out by tick `horizon`, and that's less than the supply.
- `full_edges` and `full_nodes` list the capacities and waiting limits that are in the way, each with a run of ticks. If there are none, the held nodes can't reach an exit in time.
- `held_nodes` are the nodes whose supply has to pass those limits.
- `cleared_nodes` are the other nodes with a supply. Their supplies and the listed limits add up to `at_most`.
- If `holds_forever` is true, no later horizon would deliver more. If it's false, one may or may not.

Where several bottlenecks are equally tight, you get the one nearest the exits, so widening it may only reveal the next.

**Warning: if a room starts too far over its waiting limit, `at_most` doesn't mean that any schedule keeps the limits.** It's the most that could get out if the units left behind took up no room. A room of 100, with a limit of 20 and a door for 5, has an `at_most` of 25, though no schedule keeps that limit even at tick 0.

## Directions
`give_directions` has the same refusals, finish, arrival curve and bottleneck as `solve`. It returns `:finished(directions)`, with a `schedule`, a `bottleneck`, `groups` and `routes`, or else `:horizon_reached(bottleneck)`.

Of all the schedules that keep the limits and have that arrival curve, you get one with the least travel, and of those, one with the fewest crossings. Travel is units times transit, summed over all departures, so waiting isn't travel. A crossing is one unit setting out along one edge.

A **group** is a number of `units` that `start` at the same node and make the whole trip together. Each of its `steps` has an `edge`, and the `tick` of setting out along it. Between steps, the group waits where it is. It gets to its `exit` at tick `out_at`. No two groups have the same steps. They're in order of `start`, then of `out_at`, then of their steps, by edge and then tick.

A **route** is what to put on the signs. There's one for each list of `edges` that some group follows, and it says how many `units` go that way from its `start`. The first of them sets out at `first_departure`, and the last is out at `last_out`. Routes are in order of `start`, then most units first, then of their edges.

Every node is first come, first served: no unit leaves it in an earlier tick than one that got there in an earlier tick. Its own supply was there before all others, and a unit that comes back joins the queue anew.

### Priorities
To put a ward ahead of an office, add it with `network.add_node(supply: 2, priority: 1)`. A unit keeps the priority of its starting node for its whole trip, so a priority on a node with no supply does nothing. Of the units that get to a node in the same tick, none leaves in an earlier tick than one of higher priority.

Of the units that leave a node in the same tick, none takes an edge with a longer way out than one of lower priority does. An edge's way out is the least total transit from setting out along it to any exit, ignoring queues and using no edge of capacity 0. Of two that take as long, the one with fewer edges is shorter.

**Warning: a priority doesn't promise who is out first.**
- Nobody jumps a queue. An urgent unit still waits behind those that got to a node in an earlier tick, and behind the node's own supply.
- A way out is only the best case. The shorter one may have a queue further on, or the schedule may turn off it. And an urgent unit whose turn comes first may have to leave by a slow edge, a tick before a quick one is free.
- Only the groups and routes can change. The schedule and the bottleneck stay as they are, so if the schedule empties the office before the ward sets out, a priority won't alter that.

If all units have the same priority, the directions are exactly those with no priorities.

## What's proved and what's tested
In short, it's proved that `solve` loses no unit, exceeds no limit and finishes as early as possible. Directions are checked on every call, and it's only tested that those checks always pass. Speed and memory are only tested.

The proofs suppose that time and memory don't run out. They also rest on the definitions being what you mean. core/rules.stet defines a schedule and its limits. Bottlenecks, groups, ways out and routes are defined in core/bottleneck.stet, core/trips.stet, core/ways.stet and core/routes.stet.

### `solve`
These are **proved** for every network and horizon limit:
- A node or an edge is refused just when it has a negative number, names an unknown node, or makes the supplies overflow an Int. A refusal leaves the network as it was.
- `solve` ends with an answer, and only fails if the horizon limit is negative. It doesn't panic, unless one call runs 2^63 searches, which would take centuries.
- The schedule exceeds no capacity or waiting limit, and gets everything out. Its counts follow from its departures, and add up to the supply at every tick.
- No other schedule that keeps the limits finishes sooner, or has more units out at any tick. If the horizon limit was reached, none finishes within it.
- Nothing is sent round a loop that takes no time.
- A bottleneck's `at_most` is less than the supply, and no schedule has more out by its `horizon`, or ever if it `holds_forever`.
- A plan has exactly `at_most` out in the tick before its finish. If the horizon limit was reached, that many could get out if the rest took up no room. With the rest in the way, it may be fewer.
- Every journey from a held node that gets to an exit by the `horizon`, or at any time if it `holds_forever`, uses a full edge or node in one of its listed ticks. Those limits and the cleared supplies add up to `at_most`. Each node with a supply is either cleared or held.

These are **only tested,** mostly against a plain maximum flow on thousands of small random networks:
- The search stops early when more ticks can't help, and then says `holds_forever`.
- The bottleneck is the one nearest the exits, its lists are in order, and its runs of ticks are as long as they can be.
- A bottleneck lists nothing needless: each limit, in each of its ticks, is the only listed one on some journey.
- A plan's own schedule fills the edges and nodes that its bottleneck calls full.
- The same network always gives the same answer.
- A refusal gives the right case of `InvalidInput`.
- Memory grows only with (nodes + edges) × ticks, and some large networks are solved within a time limit. Other shapes may be slower.

### `give_directions`
Its searches for the least travel and the shortest ways out aren't proved, and nor is the forming of groups. So their answers are **checked on every call,** which would panic if any were wrong. It's proved that directions which pass those checks keep these rules:
- The schedule has the same finish and arrival curve as `solve`'s. It exceeds no capacity or waiting limit, gets everything out, and sends nothing round a loop that takes no time. Its counts follow from its departures, and add up to the supply at every tick.
- No other schedule that keeps the limits and has that curve has less travel, or as much travel and fewer crossings.
- Each node's groups add up to its supply. Each group's steps lead from its node to its exit, none sets out before the group has arrived, and the last ends at `out_at`. Together the groups make exactly the schedule's departures.
- Nobody jumps a queue: no unit leaves a node in an earlier tick than one that got there sooner, whatever their priorities.
- Of the units that get to a node in the same tick, none leaves in an earlier tick than one whose starting node has a higher priority. That doesn't promise that an urgent unit is out first, or even as soon as it would be with no priority.
- Of the units that leave a node in the same tick, none takes an edge with a longer way out than one of lower priority does.

These are **proved** of every call that doesn't panic:
- It fails just when the horizon limit is negative. It reaches the limit just when `solve` does, and always has the same bottleneck.
- There's exactly one route for each list of edges that a group follows. It has those groups' starting node, their total units, their first departure and their last tick out.

These are **only tested,** mostly against a plain least-cost flow on thousands of small random networks:
- It ends, and its checks pass, so that every network gets an answer. That includes supplies that fill an Int.
- No two groups have the same steps, and the groups and routes are in order.
- The same network always gives the same directions, and a refusal gives the right case of `InvalidInput`.
- Priorities change no schedule, no bottleneck and no answer of `solve`.
- If all units have the same priority, the directions are those with none.
- Memory keeps the bound for `solve`, apart from the groups and routes, and some large networks get directions within a time limit.

## Speed and memory
Memory grows with (nodes + edges) × ticks, so use the horizon limit to bound it. Ticks in which units only travel count too. Directions also take time and memory for each step of each group. Priorities can add steps, but cost nothing else noticeable.

Either call takes about a second for a stadium of 57,600 people. **These kinds of network are slow,** and their time can grow faster than their size:
- Directions can take minutes where there are many routes of different lengths, as on a floor of 900 rooms. Uneven capacities make that worse.
- `solve` can take 10 seconds where a few large crowds compete for such a floor.
- Very long queues that several doors draw on can take over 10 seconds, even with only a few rooms.
- Directions can take 10 seconds for a loop with hundreds of feeders that can each hold a few units.

[bench/README.md](bench/README.md) has the measured times.
