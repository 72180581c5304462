# Notes

## Open questions
- May a node start with more than its waiting limit? Here it may. The limit counts the node's own supply too, so the excess has to leave at tick 0, and if it can't, no schedule finishes. The other reading, in which a supply is exempt until it first moves, would let a limit be exceeded.
- Should a result that reaches the horizon limit have a partial schedule? Here it has only the bottleneck, since the units that are left over may have nowhere that they're allowed to wait.

## Rules that must always hold
1. No unit is lost or made up: at every tick, those waiting, traveling and delivered add up to the supply.
2. No edge takes more in a tick than its capacity, and no node holds more than its waiting limit.
3. A finished schedule gets everything out, and its counts are what its departures lead to.
4. No schedule that keeps the limits finishes sooner.
5. I'm only told that the horizon limit was reached if no schedule finishes within it.
6. The bottleneck is real: every way out in time passes through it, and it lets through less than the supply.
7. At no tick could a schedule that keeps the limits have more units out.
8. Every valid network and horizon limit gets an answer.

## Other rules
- Where several schedules are equally quick, any may be returned, but the same network always gives the same one.
- Parallel edges, edges from a node to itself, edges of capacity 0 and edges out of an exit are all accepted. The last two are never used.
- A supply with no route to an exit isn't an input error. It gives the result that the horizon limit was reached.
- Two opposite edges don't share a capacity.
- Units that have nowhere to wait may be kept moving round a loop that takes time.
- A bottleneck's `at_most` is the most that could get out if the units left behind took up no room.
- A bottleneck's lists are in order of edge or node, and then of tick. They leave out edges of capacity 0, but may name a waiting limit of 0.
