# Notes

## Open questions
None.

## Rules that must always hold
The first five hold of both `solve` and `give_directions`.

1. No unit is lost or made up. A schedule's counts are what its departures lead to, and at every tick those waiting, traveling and delivered add up to the supply. At its finish, all are out.
2. No edge takes more in a tick than its capacity, and no node holds more than its waiting limit.
3. No schedule that keeps the limits does better: none has more units out at any tick, or finishes sooner, or finishes within a horizon limit that's said to be reached.
4. The bottleneck is real: every journey that gets a unit out in time passes through it, it lets through less than the supply, and all that it lists is in the way.
5. Every valid network and horizon limit gets an answer, in memory that grows only with (nodes + edges) × ticks, apart from any groups and routes.
6. Directions have the least travel of any schedule with their arrival curve.
7. Every unit is in exactly one group, whose steps really lead from its node to an exit. Together the groups make exactly the schedule's departures, and the routes add up to the groups.
8. Nobody jumps a queue, however urgent they are.
9. Of the units that leave a node in the same tick, none takes an edge with a longer way out than one of lower priority does.
10. Priorities never change the schedule. They can only change the groups and routes, and not even those if all units have the same priority.

## Other rules
- Parallel edges, edges from a node to itself, edges of capacity 0 and edges out of an exit are all accepted. The last two are never used.
- A supply that can't get to an exit isn't an input error. It gives the result that the horizon limit was reached.
- Units that have nowhere to wait can still get out if they can be kept moving round a loop that takes time.
- A tie that no rule settles may go either way, such as the order in which units of equal priority leave a node that they got to together.
- A bottleneck's lists are in order of edge or node, and then of tick. They leave out edges of capacity 0, but name a waiting limit of 0 where it's in the way.
- Directions for a stadium of 64 sections of 900 take a minute at most.
- Either call takes only a few seconds for a few rooms with very long queues, a conveyor loop, thousands of rooms that empty into one hall, a backlog on a very long edge, and networks like them.
- `solve` takes half a minute at most for the benchmark's halls with uneven capacities.
