# correlate

A correlator for a small radio array. It reads every antenna's stream at once, on all cores, and cross-multiplies each pair over each integration. Each visibility goes into both antennas' gain tallies in one step, and a calibration solver can read the tallies while the run goes on. An integration that's flagged on either antenna of a pair is discarded.

    stet release -o out/correlate
    python3 example/recording.py tmp/night
    out/correlate --integration 1000 --flags tmp/night/flags.csv --out tmp/results tmp/night/*.bca
    cat tmp/results/tallies.csv

That builds it, makes up a recording of three antennas, and prints:

    antenna,real,imaginary,weight
    0,2669841,-10945020,16710
    1,6736025,-10542743,15540
    2,-2738516,-14506121,16750

It exits with 1 if the input is bad or the run fails, and with 2 for a wrong command line.

## What it reads

All times count samples on the array's clock, from 0. With `--integration N`, integration k is from sample kN up to (k+1)N. Each span includes its start and not its end.

**A stream** for each antenna, numbered 0 to n-1, in any order. It's a header, and then any number of frames. Numbers are little-endian, and each CRC-32 (zlib's) covers the rest of its header or frame.

| Part | Fields |
|-|-|
| Header | `BCA1`, antenna (u16), samples per frame (u16), sample offset (u64), CRC-32 |
| Frame | antenna (u16), frame number from 0 (u64), the samples, CRC-32 |
| Sample | real part (i8), imaginary part (i8) |

The sample offset is when the stream's first sample was taken, and can be at most one integration.

**A flag log,** if there is one, in CSV. The reason is `pointing` or `interference`.

    antenna,start,end,reason
    1,2500,3200,pointing
    2,3900,3950,interference

## What it writes

A visibility is the sum of lower antenna × conjugate(upper antenna) over an integration, and its weight is the number of samples in that sum. A baseline's number is upper × (upper - 1) / 2 + lower.

| File in `--out` | Contents |
|-|-|
| `visibilities.csv` | For each baseline, the sum of its kept visibilities divided by their weight, that weight, and how many it kept |
| `tallies.csv` | For each antenna, the sum of its baselines' kept visibilities, and their weight |
| `discards.csv` | A row for each discarded integration of a baseline, with all of its reasons |
| `live.json` | For the solver: the `tallies` and the `baselines`' sums at one instant, and a `state` of `running`, `finished` or `failed` |

`live.json` is replaced whole every second, or as often as `--every` says. The solver opens it again for each read, and needs no lock. The other files are all there once its state is `finished`. A run refuses a folder that already has any of the four, or that another run is using.

## What's proved, and what's tested

Proved:
- Each pair of antennas has exactly one baseline number, below n(n-1)/2, with the lower antenna first.
- A stream whose sample offset is larger than one integration is never accepted.
- An integration is kept only if none of the flags that were read touches it on either antenna, and is discarded only if one does.
- A recording is read a window at a time. A window keeps or discards each integration that falls to it exactly once. Going from one window to the next, and writing the report, are only tested.

Only tested:
- Each tally equals the sum of its baselines whenever it's read. Simulations check that at every step, in many orders of the cores and with a failing disk, and a script checks it on the built program as a solver would.
- The sums, averages and discards equal those of two plain correlators.
- Reading the streams and the flag log, and refusing damaged ones.
- After a crash or a disk failure, no file of results is partly written.

Checked at run time: every frame's checksum and number, and that no sum has grown too large to be exact.
