# Notes

## Open questions
- May a node start with more than its waiting limit? Here it may. The limit counts the node's own supply too, so the excess has to leave at tick 0, and if it can't, no schedule finishes. The other reading, in which a supply is exempt until it first moves, would let a limit be exceeded.
- Should a result that reaches the horizon limit have a partial schedule? Here it has only the bottleneck, since the units that are left over may have nowhere that they're allowed to wait.
- Should a schedule also keep movement to a minimum? Here it doesn't, so units that queue at a door may be sent into a side room and back, though they could have waited. Avoiding that takes a least-cost flow, which would be slower and give the same finish and arrival curve.
- Do long queues have to be quick? Here, two rooms that share a hall take 8 s for 20,000 ticks, and 31 s for 40,000. Longer ticks avoid it. The alternative is a new search that treats a long wait as one step, with new proofs.

## Rules that must always hold
1. No unit is lost or made up: at every tick, those waiting, traveling and delivered add up to the supply.
2. No edge takes more in a tick than its capacity, and no node holds more than its waiting limit.
3. A finished schedule gets everything out, and its counts are what its departures lead to.
4. No schedule that keeps the limits finishes sooner.
5. I'm only told that the horizon limit was reached if no schedule finishes within it.
6. The bottleneck is real: every way out in time passes through it, it lets through less than the supply, and all that it lists is in the way.
7. At no tick could a schedule that keeps the limits have more units out.
8. Every valid network and horizon limit gets an answer, in memory that grows only with (nodes + edges) × ticks.

## Other rules
- Where several schedules are equally quick, any may be returned, but the same network always gives the same one.
- Parallel edges, edges from a node to itself, edges of capacity 0 and edges out of an exit are all accepted. The last two are never used.
- A supply with no route to an exit isn't an input error. It gives the result that the horizon limit was reached.
- Two opposite edges don't share a capacity.
- Units that have nowhere to wait can still get out if they can be kept moving round a loop that takes time.
- A bottleneck's `at_most` is the most that could get out if the units left behind took up no room.
- A bottleneck's lists are in order of edge or node, and then of tick. They leave out edges of capacity 0, but name a waiting limit of 0 where it's in the way.
