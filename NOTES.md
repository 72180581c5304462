# Notes

## Open questions
None.

## Rules that must always hold
1. No unit is lost or made up: at every tick, those waiting, traveling and delivered add up to the supply.
2. No edge takes more in a tick than its capacity, and no node holds more than its waiting limit.
3. A finished schedule gets everything out, and its counts are what its departures lead to.
4. No schedule that keeps the limits finishes sooner.
5. I'm only told that the horizon limit was reached if no schedule finishes within it.
6. The bottleneck is real: every way out in time passes through it, it lets through less than the supply, and all that it lists is in the way.
7. At no tick could a schedule that keeps the limits have more units out.
8. Every valid network and horizon limit gets an answer, in memory that grows only with (nodes + edges) × ticks, apart from any groups and routes.
9. Asking for directions never gets anyone out later or exceeds a limit, and no schedule with that arrival curve has less travel.
10. Every unit is in exactly one group, whose steps really lead from its node to an exit. Together the groups make exactly the schedule's departures, and the routes add up to the groups.
11. Nobody jumps a queue, however urgent they are.
12. Priorities never change the schedule, so just as many are out at every tick.
13. A network in which all units have the same priority gets exactly the directions that it gets with no priorities.
14. Of the units that leave a node in the same tick, none takes an edge with a longer way out than one of lower priority does.

## Other rules
- A waiting limit counts the node's own supply. The excess has to leave at tick 0, and if it can't, no schedule finishes.
- A result that reaches the horizon limit has no partial schedule, and no directions.
- `solve` may return any of the quickest schedules, even one with needless travel. Only `give_directions` keeps travel to a minimum, and then crossings. With either call, any remaining tie may go either way, but the same network always gives the same answer.
- `give_directions` has the same refusals, finish, arrival curve and bottleneck as `solve`.
- In directions, every node is first come, first served. Its own supply was there before all others, and a unit that comes back joins the queue anew.
- Of the units that got to a node in the same tick, none leaves in an earlier tick than one of higher priority. Those of equal priority may leave in any order.
- A node's priority is a whole number, 0 unless it's given, and higher is more urgent. A negative one is refused with its number, and leaves the network as it was.
- A unit keeps the priority of its starting node for its whole trip, so a priority on a node with no supply does nothing.
- An edge's way out is the least total transit from setting out along it to any exit, using no edge of capacity 0. Of two that take as long, the one with fewer edges is shorter. It ignores queues, so priority doesn't promise who is out first.
- Priorities can only change the groups and routes. They may cost the time of any steps that they add to the groups, but nothing else noticeable.
- No two groups have the same steps. They're in order of starting node, then of the tick at which they're out, then of their steps, by edge and then tick.
- There's one route for each list of edges that a group follows. Routes are in order of starting node, then most units first, then of their edges.
- Directions for a stadium of 64 sections of 900 take a minute at most.
- Either call takes only a few seconds for a few rooms with very long queues, a conveyor loop, thousands of rooms that empty into one hall, a backlog on a very long edge, and networks like them.
- `solve` takes half a minute at most for the benchmark's halls with uneven capacities.
- Parallel edges, edges from a node to itself, edges of capacity 0 and edges out of an exit are all accepted. The last two are never used.
- A supply with no route to an exit isn't an input error. It gives the result that the horizon limit was reached.
- Two opposite edges don't share a capacity.
- Units that have nowhere to wait can still get out if they can be kept moving round a loop that takes time.
- A bottleneck's `at_most` is the most that could get out if the units left behind took up no room.
- A bottleneck's lists are in order of edge or node, and then of tick. They leave out edges of capacity 0, but name a waiting limit of 0 where it's in the way.
