# The benchmark

main.stet times both calls on large networks of several shapes. Run these from the project's top:

```sh
stet build bench/main.stet -o tmp/bench
tmp/bench                          # This times `solve` on every network.
tmp/bench "full floor" directions  # This times `give_directions` on one.
```

These times are rough. With `solve`, the benchmark peaks at about 460 MB.

| Network | Nodes | Edges | Ticks | `solve` | `give_directions` |
|-|-:|-:|-:|-:|-:|
| A full floor | 904 | 3,484 | 735 | 0.1 s | 40 s |
| A few crowded halls on that floor | 904 | 3,484 | 771 | 4 s | 30 s |
| Those halls in thousandths, with uneven capacities | 904 | 3,484 | 709 | 5 s | 2 minutes |
| A tangle | 2,000 | 7,980 | 514 | 0.2 s | 80 s |
| A district | 10,012 | 39,612 | 959 | 5 s | many minutes |
| A long queue | 5 | 9 | 833,339 | 0.6 s | 3 s, and 680 MB |
| A burst held in a line of buffers | 12 | 11 | 10,010 | 1 s | 1 s |
| Two rooms that share a hall | 4 | 3 | 20,001 | 0.2 s | 0.3 s |
| Many rooms around one exit | 20,001 | 20,000 | 1 | 0.1 s | 0.1 s |

Either call takes about a second or less for each of these, which are in test/: a stadium of 64 sections of 900, three rooms of 60,000, a conveyor with 300 feeders, 2,000 rooms that empty into one hall, and a backlog of 500,000 on a trip of 86,400 ticks.

## The slow kinds
- Directions on the floors and the tangle can take hundreds of times as long as `solve`. Uneven capacities make that about four times worse.
- `solve` takes up to 10 s on other layouts of the crowded halls.
- A few rooms with narrow passages, over 100,000 ticks, usually take about a second. But one random layout in fifty took over 3 s, and the worst of 400 took 16 s.
- 2,000 rooms that share two halls take 5 to 10 s.
- Directions can take about 10 s for a loop with 400 feeders that each hold a few units.
