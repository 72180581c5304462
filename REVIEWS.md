# Reviews

## 2027-01-08, of commit fdd68cd
I found no wrong answer and no panic. I found two bugs, and in both a call takes minutes where seconds would do.

An edge is written as from → to (transit, capacity). A node has no supply, no waiting limit and priority 0 unless one is given. The horizon limit is the largest Int unless one is given. Times are from `stet build`, with other runs going on, so they're rough.

### What I tried
- About 31,000 random networks of up to 12 nodes, of which 11,000 finished, against another library's maximum flow and least-cost flow. They had many ties, edges that take no time, loops, several exits, rooms over their limit, and transits, capacities and priorities of the largest Int. I checked the schedules, curves, bottlenecks, travel, groups, queues, priorities, routes and their order. Each ran again with no priorities, with equal ones, and with supplies that fill an Int.
- Networks with no nodes, no exit or no supply.
- Times for 2,700 random networks with long queues, 160 stadiums of 64 sections of 900, and towers, offices, hubs and loops. The slowest stadium took 24 s. Priorities added no time that I could tell from noise, on six shapes.

### Bugs
**1. `solve` takes minutes when many rooms empty into one hall.**
- Input: 2,000 rooms of 10, each with a waiting limit of 0, then a hall and an exit. Each room → hall (1, 10), and hall → exit (1, 10).
- Right answer: 10 are out in each tick from 2 to 2,001, within seconds. Everyone has to move at tick 0, so there's nothing to choose. The same finish takes 0.2 s if the rooms have no limit, and 0.1 s if they're one room of 20,000 with a limit of 0.
- What it did: it gave that finish after 104 s, and after 132 s in another run. With 500 rooms it took 1.3 s, and with 1,000 it took 11 s, so twice the size takes 8 to 9 times as long. 100 rooms of 100, with edges (1, 100) and a door of (1, 1), took 152 s. `give_directions` is as slow.
- The owner accepted that long queues take the square of the ticks, such as 8 s for 20,000. This has a tenth of those ticks, and takes 13 times as long.

**2. `give_directions` takes minutes on small networks that `solve` does at once.**
- Input: rooms A, B and C of 60,000 each, and an exit. Edges: A → exit (1, 1), C → exit (1, 1), B → A (1, 2), B → C (2, 2), A → B (1, 2), C → B (2, 2).
- Right answer: a finish at tick 90,000, with half of B going each way, within seconds. `solve` takes 0.04 s. If the edges between B and C have transit 1, directions take 0.25 s, for the same finish and as many groups.
- What it did: it gave that finish after 141 s. Rooms of 15,000 took 8 s, and rooms of 30,000 took 32 s. README.md's warnings don't cover this, since there are few routes, and nobody has to wait on the way.
- A second input, a conveyor loop with only 1,999 ticks: 300 feeders of 10, then nodes P and Q, all with a waiting limit of 0, and an exit. Each feeder → P (0, 10), then P → Q (1, 3000), Q → P (1, 3000) and P → exit (1, 3). Directions took 162 s, and `solve` took 6 s. With 100 feeders they took 1.4 s, with 200 they took 25 s, and with one feeder of 3,000 they took 0.3 s.

### For the owner to decide
README.md or NOTES.md names each of these gaps, so I don't count them as bugs. Each could hurt a user.

1. **Should a priority help a ward that's allowed to wait in its room?** It barely does. Take a ward of 100 with priority 1, an office of 100, a hall and an exit, with ward → hall (1, 2), office → hall (1, 2) and hall → exit (1, 1). The ward is out at tick 199 and the office at 201. The ward could be out at 101 with the same arrival curve. Whole rooms go first in the ticket's cases, where the rooms have a waiting limit of 0, but that isn't the default.
2. **Should an urgent unit overtake those that got there sooner?** This is the open question in NOTES.md. Take a ward of 1 with priority 1 and an office of 100, both with a waiting limit of 0, and ward → hall (2, 1), office → hall (1, 100) and hall → exit (1, 1). The patient gets to the hall one tick after the office, and is the last out, at tick 102 instead of 3. The ticket's "where units meet at a node" can fairly be read as ruling that out.
3. **May a priority get its own ward out later?** It can. Take a ward of 1, an office of 5, a hall and an exit, with ward → office (1, 2), ward → hall (1, 1), office → hall (1, 2), hall → exit (0, 1) and hall → exit (4, 1). With no priority the patient is out at tick 2. With priority 1 the patient leaves the hall sooner, by the slow edge, and is out at 5.
4. **Do directions have to be practical for large networks?** README.md says "over 3 minutes" for the district of bench/main.stet. I stopped it unfinished after 25 minutes. The tangle there, of 2,000 nodes and 514 ticks, took 245 s, where `solve` takes 0.2 s.
5. **Should ticks in which nothing can get out cost memory?** One unit whose only edge has a transit of the largest Int takes 205 MB to reach a horizon limit of a million, and 1.9 GB for ten million. So a caller who marks a closed passage by a huge transit, and passes the largest Int to mean no limit, can expect to run out of memory.
