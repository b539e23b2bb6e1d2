# Measurements
## Time
These times are for `solve` with the default options, on four cores with AVX-512. The tabu search takes about twice as long without AVX-512. All but the first are from bench/main.stet.

| Problem | Time | Shown to be optimal |
|-|-:|-|
| The batch of eight problems in bench/batch.stet | 1.3 s, mostly for the one in racks | The five of 12 items |
| 12 items, all with traffic between them | 5 ms | Yes |
| 14 such items | 0.2 s | No |
| 12 such items in 32 slots | 1.5 s | No |
| 16 services in 16 racks of 4 | 0.1 s | Yes |
| 50 to 400 items | 0.1 to 0.4 s | No |
| 50 to 400 services in racks of 4 | 0.3 to 1.5 s | No |
| 2,000 services with a few partners each, in racks of 4 | 3 s | No |
| 1,000 items, all with traffic between them | 0.6 s | No |
| 2,000 such items | 3.5 s | No |

- The last swaps have taken over four minutes for 2,000 items in a row of 3,000 slots, with squared distances and traffic drawn from 0 to 99. If each pair's traffic is the product of its two items' sizes, 2,000 items on a grid take about 35 s.
- By default, the exact search gives up after about 2 s, or 5 s under a limit with up to 12 slots. Each branch takes about items² × slots steps, so 100 branches of 400 items take 7 s. It first sorts the distances, which takes up to a second with 4,000 slots.
- Taking any move back adds up to half to the time with 1,000 items or more, since the table of savings has to be built again.
- Repairing half of 2,000 items usually takes under 0.1 s, and about 3 s if they may only use the other half's slots.
- A limit of 50 among 1,000 items takes 1.5 to 3 s, and racks add 1 to 3 s of annealing. Among 2,000, it takes 4 s if each has a few partners, and 20 to 30 s if all have traffic between them.
- The steps for 2,000 items take about a second at most.

## Cost
This is how far above the best a solution was for 1,000 services from a random start, in racks of 40 whose slots are 1 apart. Full racks are the hardest, since groups have to fit exactly.

| Traffic | 30 racks, 10 apart | 25 full racks, 10 apart | 25 full racks, 100 apart |
|-|-:|-:|-:|
| Teams of 20, or stars or meshes of 40 | 0% | 0% | 0% |
| One long pipeline | 2% | 12% | 47% |
| Teams of 5 to 35, which fill the racks in twos | 0% | 23% | 255% |
| Pipelines of 40 | 0% | 28% | 305% |
| Trees of 40 | 8% | 29% | 315% |

On slow/tricks.stet's problems in racks, a solution never costs over 10% more than 300,000 swaps or a loose limit would give. `solve_within` matches or beats raising the charges by trial on at least 12 of slow/raising.stet's 15 problems, and at worst saves 3% less.
