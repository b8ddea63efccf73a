# correlate

A correlator for a small radio array. It reads every antenna's stream at once, on all cores, and cross-multiplies each pair over each integration. Each visibility goes into both antennas' gain tallies in one step, and a calibration solver can read the tallies while the run goes on. An integration that's flagged on either antenna of a pair is discarded.

    stet release -o out/correlate
    python3 example/recording.py tmp/night
    out/correlate --integration 1000 --flags tmp/night/flags.csv --out tmp/results tmp/night/*.bca
    cat tmp/results/tallies.csv

That builds it, makes up a recording of three antennas, and prints:

    antenna,real,imaginary,weight
    0,2669841,-10945020,16710
    1,6736025,-10542743,15540
    2,-2738516,-14506121,16750

It exits with 1 if the input is bad or the run fails, and with 2 for a wrong command line.

## What it reads

All times count samples on the array's clock, from 0. With `--integration N`, integration k is from sample kN up to (k+1)N. Each span includes its start and not its end.

**A stream** for each antenna, numbered 0 to n-1, in any order. It's a header, and then any number of frames. Numbers are little-endian, and each CRC-32 (zlib's) covers the rest of its header or frame.

| Part | Fields |
|-|-|
| Header | `BCA1`, antenna (u16), samples per frame (u16), sample offset (u64), CRC-32 |
| Frame | antenna (u16), frame number from 0 (u64), the samples, CRC-32 |
| Sample | real part (i8), imaginary part (i8) |

The sample offset is when the stream's first sample was taken, and can be at most one integration. A stream has no end mark, so one that lost whole frames from its end passes for a shorter recording, and only the smaller weights show it.

**A flag log,** if there is one, in CSV. The reason is `pointing` or `interference`.

    antenna,start,end,reason
    1,2500,3200,pointing
    2,3900,3950,interference

## What it writes

A visibility is the sum of lower antenna × conjugate(upper antenna) over an integration, and its weight is the number of samples in that sum. A baseline's number is upper × (upper - 1) / 2 + lower.

| File in `--out` | Contents |
|-|-|
| `visibilities.csv` | For each baseline, the sum of its kept visibilities divided by their weight, that weight, and how many it kept |
| `tallies.csv` | For each antenna, the sum of its baselines' kept visibilities, and their weight |
| `discards.csv` | A row for each discarded integration of a baseline, with all of its reasons |
| `live.json` | For the solver: the `tallies` and the `baselines`' sums at one instant, and a `state` of `running`, `finished` or `failed` |

`live.json` is replaced whole every second, or as often as `--every` says. The solver opens it again for each read, and needs no lock. The other files are all there once its state is `finished`. A run refuses a folder that already has any of the four, or that another run is using.

## What's proved, and what's tested

Proved, with where each proof stops:
- **Baselines.** Each pair of antennas has exactly one baseline number, below n(n-1)/2, with the lower antenna first.
- **Offsets.** A stream whose sample offset is larger than one integration is never accepted.
- **Tallies.** A credit adds exactly its visibility to its baseline, changes no other baseline, and leaves each tally equal to the sum of its baselines. It's refused only if a sum would reach 2^53, and then changes nothing. A snapshot has each sum in its right place. This is proved of one credit or snapshot at a time. That the locks keep other cores out meanwhile is only tested.
- **What's credited.** Even in a run that later fails, each credit is one whole integration that no flag touches on either antenna. It's the exact sum of lower × conjugate(upper) over the moments of that integration at which both files have a sample, so the two samples in a product were taken at the same moment. This assumes that the files don't change during the run, and starts from each stream's header and length, and from the flags, as they were read.
- **Exactly once.** In a run that succeeds, each integration that both antennas of a baseline recorded is credited once if it has no flag, and is discarded once if it has any. Nothing else is credited or discarded. A discard has its own baseline, and each of its reasons once. The proof stops where a discard is handed over to be written.
- **Frames.** A sample is only ever read from a frame that has the right checksum, antenna and number.
- **One folder.** A run opens its output folder once, and writes nowhere else.

Only tested:
- Whenever the sums are read, they balance and are made of whole, unflagged integrations, each counted once, even in a run that fails. Simulations check that at every step, of the sums and of `live.json`, in many orders of the cores and with a failing disk. A script checks it on the built program as a solver would, with flags and late starts.
- Writing the four files, which includes the averages and the order of the discards. The results equal those of two plain correlators.
- Opening a stream and working out its length, reading the flag log, and refusing either if it's damaged.
- Refusing a stream that's written over during the run.
- That a run on good input succeeds, and that a signal stops it and tells the solver.
- That a run keeps out of a folder that's in use or has results.
- After a crash or a disk failure, no file of results is partly written.

Checked at run time: every frame's checksum and number, that no sum would grow too large to be exact, and that no stream looks written over. That goes by the checksum of the frame that was its last, and by its time of change unless it has grown.

The main claims are on `run` in src/correlator.stet, and on `Ledger` in src/proofs/tallies.stet.
