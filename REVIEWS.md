# Reviews

## 2027-01-08, of commit fdd68cd
I found no wrong answer and no panic. I found two bugs, and in both a call takes minutes where seconds would do.

An edge is written as from → to (transit, capacity). A node has no supply, no waiting limit and priority 0 unless one is given. The horizon limit is the largest Int unless one is given. Times are from `stet build`, with other runs going on, so they're rough.

### What I tried
- About 31,000 random networks of up to 12 nodes, of which 11,000 finished, against another library's maximum flow and least-cost flow. They had many ties, edges that take no time, loops, several exits, rooms over their limit, and transits, capacities and priorities of the largest Int. I checked the schedules, curves, bottlenecks, travel, groups, queues, priorities, routes and their order. Each ran again with no priorities, with equal ones, and with supplies that fill an Int.
- Networks with no nodes, no exit or no supply.
- Times for 2,700 random networks with long queues, 160 stadiums of 64 sections of 900, and towers, offices, hubs and loops. The slowest stadium took 24 s. Priorities added no time that I could tell from noise, on six shapes.

### Bugs
**1. `solve` takes minutes when many rooms empty into one hall.**
- Input: 2,000 rooms of 10, each with a waiting limit of 0, then a hall and an exit. Each room → hall (1, 10), and hall → exit (1, 10).
- Right answer: 10 are out in each tick from 2 to 2,001, within seconds. Everyone has to move at tick 0, so there's nothing to choose. The same finish takes 0.2 s if the rooms have no limit, and 0.1 s if they're one room of 20,000 with a limit of 0.
- What it did: it gave that finish after 104 s, and after 132 s in another run. With 500 rooms it took 1.3 s, and with 1,000 it took 11 s, so twice the size takes 8 to 9 times as long. 100 rooms of 100, with edges (1, 100) and a door of (1, 1), took 152 s. `give_directions` is as slow.
- The owner accepted that long queues take the square of the ticks, such as 8 s for 20,000. This has a tenth of those ticks, and takes 13 times as long.

**2. `give_directions` takes minutes on small networks that `solve` does at once.**
- Input: rooms A, B and C of 60,000 each, and an exit. Edges: A → exit (1, 1), C → exit (1, 1), B → A (1, 2), B → C (2, 2), A → B (1, 2), C → B (2, 2).
- Right answer: a finish at tick 90,000, with half of B going each way, within seconds. `solve` takes 0.04 s. If the edges between B and C have transit 1, directions take 0.25 s, for the same finish and as many groups.
- What it did: it gave that finish after 141 s. Rooms of 15,000 took 8 s, and rooms of 30,000 took 32 s. README.md's warnings don't cover this, since there are few routes, and nobody has to wait on the way.
- A second input, a conveyor loop with only 1,999 ticks: 300 feeders of 10, then nodes P and Q, all with a waiting limit of 0, and an exit. Each feeder → P (0, 10), then P → Q (1, 3000), Q → P (1, 3000) and P → exit (1, 3). Directions took 162 s, and `solve` took 6 s. With 100 feeders they took 1.4 s, with 200 they took 25 s, and with one feeder of 3,000 they took 0.3 s.

### For the owner to decide
README.md or NOTES.md names each of these gaps, so I don't count them as bugs. Each could hurt a user.

1. **Should a priority help a ward that's allowed to wait in its room?** It barely does. Take a ward of 100 with priority 1, an office of 100, a hall and an exit, with ward → hall (1, 2), office → hall (1, 2) and hall → exit (1, 1). The ward is out at tick 199 and the office at 201. The ward could be out at 101 with the same arrival curve. Whole rooms go first in the ticket's cases, where the rooms have a waiting limit of 0, but that isn't the default.
2. **Should an urgent unit overtake those that got there sooner?** This is the open question in NOTES.md. Take a ward of 1 with priority 1 and an office of 100, both with a waiting limit of 0, and ward → hall (2, 1), office → hall (1, 100) and hall → exit (1, 1). The patient gets to the hall one tick after the office, and is the last out, at tick 102 instead of 3. The ticket's "where units meet at a node" can fairly be read as ruling that out.
3. **May a priority get its own ward out later?** It can. Take a ward of 1, an office of 5, a hall and an exit, with ward → office (1, 2), ward → hall (1, 1), office → hall (1, 2), hall → exit (0, 1) and hall → exit (4, 1). With no priority the patient is out at tick 2. With priority 1 the patient leaves the hall sooner, by the slow edge, and is out at 5.
4. **Do directions have to be practical for large networks?** README.md says "over 3 minutes" for the district of bench/main.stet. I stopped it unfinished after 25 minutes. The tangle there, of 2,000 nodes and 514 ticks, took 245 s, where `solve` takes 0.2 s.
5. **Should ticks in which nothing can get out cost memory?** One unit whose only edge has a transit of the largest Int takes 205 MB to reach a horizon limit of a million, and 1.9 GB for ten million. So a caller who marks a closed passage by a huge transit, and passes the largest Int to mean no limit, can expect to run out of memory.

## 2027-01-08, a second review, of commit c13099d
I found no wrong answer and no panic. I found four more bugs, all in how long a call takes. I didn't try the first review's bugs again, and the code hasn't changed since then.

Networks are written as above. Times are from `stet build`, mostly with other runs going on, so they're rough.

### What I tried
- 4,000 random networks of up to 124 nodes, with transits of up to 40, of which 3,864 finished. I checked their groups, queues, priorities, routes and order, and that both calls' schedules fill their bottleneck. For 2,851 of them I checked the travel and the bottleneck nearest the exits against another library.
- Each that finished ran again with its nodes and edges shuffled, its quantities times about 10^12, its priorities renumbered, and horizon limits at the finish, a tick short of it and earlier. The answers agreed.
- Times for 4,000 networks with transits of up to 1,500, each also shuffled, without priorities, and in finer units. Times for long edges, chains, trees, road grids, parallel edges, many exits and the benchmark's floor.
- The package as a user gets it: `stet add`, README.md's two examples, the messages for refusals, `stet release` of a program that imports it, and the demonstration. All worked.

### Bugs
**1. `solve` takes 100 times as long when capacities aren't round numbers.**
- Input: "a few halls" of bench/main.stet, counted in thousandths. Multiply every supply, waiting limit and capacity by 1,000, and then add to each edge's capacity its number modulo 1,000. Anyone who counts in liters, grams or bytes has such numbers.
- Right answer: a finish at tick 709, within seconds. It has the same 904 nodes and 3,484 edges as the benchmark, and fewer ticks. With the multiplying alone it takes 4 to 5 s, as the benchmark does.
- What it did: it gave that finish after 468 s.
- The benchmark's own time also depends on its seed. With `random.new(1)` to `random.new(12)` in `floor`, it took from 2 s to 60 s, and three of the twelve took about 50 s or more. README.md gives 3 s. Seeds 4 and 10, in thousandths as above, took 357 s and 387 s.

**2. `solve` takes two minutes on a single long edge.**
- Input: a backlog of 500,000, an exit, and backlog → exit (86,400, 1). That's one a second, on a trip that takes a day.
- Right answer: one sets out in each tick, and the last is out at 586,399, within a second or so. There's nothing to choose. The same backlog takes 0.2 s with a transit of 1, and one unit takes 0.3 s with a transit of 586,399.
- What it did: it gave that finish after 118 s, and after 123 s in another run. A transit of 3,600 took 2 s, and one of 21,600 took 19 s. `give_directions` is as slow.
- README.md's slow kinds don't cover this, since there's one supply and nobody waits on the way. It gives 0.4 s for a queue of 833,339 ticks.

**3. Priorities can make directions 11 times slower, and take 19 times the memory.**
- Input: 500 wards of 1,000 with priority 1, an office of 500,000, a hall, an exit, and 200 corridor nodes. The edges, in this order: each ward → hall (1, 1), office → hall (1, 500), hall → exit (201, 500), and a line of 201 edges (1, 500) from the hall through the corridor nodes to the exit.
- Right answer: directions in about the 1.9 s and 108 MB that they take with no priorities. The ticket and NOTES.md say that priorities don't make directions noticeably slower. The directions for no priorities would do here too, since nobody waits in the hall, and both ways out take as long.
- What it did: it took 22 s and 2 GB, in each of two runs. The schedule's finish and the number of groups were the same, but the groups had 101 million steps instead of 1.2 million. If hall → exit is added last, the same network with the same priorities takes 2 s.

**4. `solve` takes the square of the number of exits.**
- Input: 50,000 rooms of 1, each with its own exit, and room → its exit (1, 1).
- Right answer: all are out at tick 1, within seconds. No two rooms share anything.
- What it did: it gave that finish after 99 s. 10,000 rooms took 3.5 s, and 20,000 took 14 to 17 s, with either call.
- README.md warns of many edges that meet at one node, but here none meet. Giving all 50,000 rooms one exit, which is the case that it warns of, takes 15 s.

### For the owner to decide
README.md or NOTES.md names each of these gaps, so I don't count them as bugs.

1. **Should the order in which edges are added decide which one the patients get?** It does, and adding the main door first works against them. Take a ward of 10, an office of 10 and a hall, all with a waiting limit of 0, and an exit. Add ward → hall (1, 10), office → hall (1, 10), hall → exit (1, 10) and hall → exit (30, 10). With no priority the ward is out at tick 2. With priority 1 all of it takes the long way, and is out at 31. With the last two edges swapped, it's out at 2 with the priority, and at 31 without. This adds to the first review's third question.
2. **Should `solve` send people both ways along a corridor at once?** Opposite edges don't share a capacity, so it can overfill one that's really a single passage. Take a hall, room A of 6, room B of 9 and an exit, with hall → A, A → hall, hall → B and B → hall, all (2, 2), and hall → exit (1, 3). At tick 2, two leave A while one is sent back to it, so three set out in a corridor for two. `solve` overfilled a corridor like this on 65 of 300 floors of nine rooms. `give_directions` never sent units both ways in one tick on those.
3. **Should a room that starts too far over its limit get a result of its own?** A room of 100 with a waiting limit of 20, and room → exit (1, 5), reaches the horizon limit with `at_most` 25 and `holds_forever`. README.md's example would print "at most 25 get out in time". But no schedule keeps the limits even for tick 0, so a planner may read a mistake in the input as 75 people trapped.
