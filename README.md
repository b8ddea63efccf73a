# correlate

`correlate` is a command that turns a small radio array's recordings into the sums that are needed to calibrate it. Each antenna records its voltages to a file, called its *stream*. The command reads all the streams at once, on all cores, and multiplies each pair's samples together. It leaves out the times when an antenna pointed wrong or took interference, and writes averages for each pair and totals for each antenna. A calibration solver, which is a separate program, can read those totals while the run goes on.

This page uses these terms:
- A **baseline** is a pair of antennas. Its number is upper × (upper - 1) / 2 + lower, where lower and upper are the antennas' numbers.
- An **integration** is a period of a fixed number of samples. All times count samples on the array's clock, from 0, and a span includes its start and not its end. With `--integration N`, integration k is from sample kN up to (k+1)N.
- A **visibility** is one baseline's sum of lower antenna × conjugate(upper antenna) over one integration. Its **weight** is the number of samples in that sum.
- A **flag** marks a time when one antenna's samples were bad. An integration that it touches is **discarded** on each baseline that includes that antenna, and **kept** on the others.
- An antenna's **tally** is the sum of the kept visibilities of all its baselines. To **credit** an integration is to add its visibility to its baseline's sum and to both antennas' tallies, in one step.
- A **scan** is a span of time in which the array looked at one source, and an **interval** is a part of a scan that's averaged by itself.

## Running it

These commands build the program, make up a recording of three antennas that look at two sources, and correlate it. Run them from the top of the project.

    stet release -o out/correlate
    python3 example/recording.py tmp/night
    out/correlate --integration 1000 --flags tmp/night/flags.csv --scans tmp/night/scans.csv \
      --out tmp/results tmp/night/*.bca
    cat tmp/results/tallies.csv tmp/results/intervals.csv

The last one prints each antenna's tally, and then each baseline's average in each scan:

    antenna,real,imaginary,weight
    0,2245795,-9624189,14710
    1,5815763,-9118343,13500
    2,-2411098,-12640020,14710
    scan,source,start,end,baseline,lower,upper,real,imaginary,weight,integrations,discarded
    0,3C286,0,4000,0,0,1,780.5,-431.54457142857143,1750,2,2
    0,3C286,0,4000,1,0,2,-391.6043918918919,-826.3148648648648,2960,3,1
    0,3C286,0,4000,2,1,2,54.77142857142857,-879.4508571428571,1750,2,2
    1,Cas A,5000,10000,0,0,1,774.0906,-459.2106,5000,5,0
    1,Cas A,5000,10000,1,0,2,-366.2768,-825.4082,5000,5,0
    1,Cas A,5000,10000,2,1,2,96.717,-905.6096,5000,5,0

A run never replaces another's results, so remove tmp/results before you run the example again.

The command takes two or more streams, one for each antenna and in any order, and these options:

| Option | What it gives |
|-|-|
| `-i`, `--integration SAMPLES` | The number of samples in one integration, from 1 to 2^37. This is required. |
| `-o`, `--out FOLDER` | The folder for the results, which is made if it's missing. This is required. |
| `-f`, `--flags FILE` | The flag log. |
| `--delays FILE` | The table of cable delays. |
| `--scans FILE` | The scan list. |
| `--average N` | The number of integrations in each interval, 1 or more. |
| `--every TIME` | How often to update the solver's file, such as `500ms`. The default is `1s`. |
| `-h`, `--help` | A summary of these options. |

It exits with 0 if the run finishes, with 1 if the input is bad or the run fails, and with 2 for a wrong command line.

## What it reads

**A stream** is a header, and then any number of frames. The antennas are numbered from 0 to n-1. Numbers are little-endian, and each CRC-32 (zlib's) covers the rest of its header or frame.

| Part | Fields |
|-|-|
| Header | `BCA1`, antenna (u16), samples per frame (u16), sample offset (u64), CRC-32 |
| Frame | antenna (u16), frame number from 0 (u64), the samples, CRC-32 |
| Sample | real part (i8), imaginary part (i8) |

The sample offset is when the stream's first sample was taken, and can be at most one integration.

The other three inputs are tables in CSV. Each needs its header, and its rows may come in any order. It may have more columns, and spaces around a value, but not around a name in the header. Only the flag log may have a line break inside a cell, as in an observer's note. The other two are refused for one in any cell, even in the header or an extra column.

**The flag log** has a row for each flag. The reason is `pointing` or `interference`.

    antenna,start,end,reason
    1,2500,3200,pointing
    2,3900,3950,interference

**The table of cable delays** has a row for each antenna that has a delay, and may have none.

    antenna,delay
    1,2
    2,15

A delay is a whole number of samples, 0 or more. It's added to its antenna's sample offset, so each of that antenna's samples counts as taken that much later. So give the longest cable no delay, and each shorter one the number of samples by which its signal comes sooner. The times of flags, scans and results stay on the array's clock, and the recordings aren't changed.

The table is refused if it has a negative or fractional delay, an antenna with no stream, or an antenna listed twice. It's also refused if a delay makes a stream's sample offset larger than one integration, so a stream that already starts a whole integration late can take no delay.

**The scan list** has a row for each scan. Scans are numbered from 0 in order of time.

    source,start,end
    3C286,0,4000
    Cas A,4500,10000

An integration belongs to a scan if its whole period lies inside it, and any other is discarded as `off scan`. Sources may repeat, and scans may touch or lie beyond the recording. The list is refused if it has no scans, an empty source, scans that overlap, or a scan with no whole integration.

## What it writes

| File in `--out` | Contents |
|-|-|
| `visibilities.csv` | For each baseline, the sum of its kept visibilities divided by their weight, that weight, and how many it kept |
| `tallies.csv` | For each antenna, the sum of its baselines' kept visibilities, and their weight |
| `discards.csv` | A row for each discarded integration of a baseline, with all of its reasons. `off scan` comes last |
| `intervals.csv` | With `--scans` or `--average`: a row for each interval and baseline that kept or discarded anything there, in order of time and then of baseline. It has the same averages as `visibilities.csv`, and how many were discarded |
| `live.json` | For the solver: the `tallies` and the `baselines`' sums at one instant, and a `state` of `running`, `finished` or `failed` |

A run refuses a folder that already has any of these five, or that another run is using.

`--average N` cuts each scan into intervals of N integrations, kept or not, from its first whole one to its last. Without it, each scan is one interval. With `--average` alone, the run is scan 0, with an empty source, from 0 to the end of the last integration that any antenna recorded. The other files always cover the whole run.

`live.json` is replaced whole at each update. The solver opens it again for each read, and needs no lock. The other files are all there once its state is `finished`. With `--scans`, and only then, it also has `scans`, which lists those that have kept anything so far, in order. Each has its `scan` number, its `source`, and its own `tallies` and `baselines`, from the same instant as the whole run's.

## Limits

Few runs meet any of these. NOTES.md has the finer rules that this page leaves out.

**Input that's cut short or missed**
- A stream has no end mark, so one that lost whole frames from its end passes for a shorter recording, and only the smaller weights show it.
- The three tables have no end mark either, and their last line needs no line break. So nothing notices one that's cut short, if what's left is still valid, as when the delay `2,15` becomes `2,1`.
- The flag log is read once, at the start, so a flag that's added during a run is ignored. So is one that's past the end of the recording. Neither gives a warning.

**Streams that change during a run**
- A stream may still be being recorded. A run uses the frames that it had at the start, and whole frames that are added later change nothing.
- A stream that ends partway through a frame is refused, so a recorder has to write whole frames, and not through a buffer that splits them.
- A stream that's written over, cut or only touched while the run still reads it fails the run. The run notices if the frame that was the stream's last has another checksum, or if its time of change is new and it doesn't grow. So once a stream has grown, nothing notices if its earlier frames are rewritten.
- While frames are being added, a stream can look cut off or touched for an instant. So a run gives such a stream about two seconds to finish growing before it fails. A single write that the system holds up for longer than that can still fail the run.

**Signals**
- One Ctrl-C, SIGTERM or SIGHUP stops a run, which says `failed` in `live.json`, without `scans`, and leaves no hidden file.
- The run gives up any save that's under way, but first finishes copying the sums in memory if it was doing that, which takes about 0.3 s for each GB of `live.json`.
- A second signal can leave `running`, as a kill or a power loss does. Nothing in the file then shows that the run is dead.

**Disks and folders**
- A `failed` file also leaves `scans` out if the disk couldn't take them. A disk that stays full or broken, or stalls for a minute, can leave `running`. If the run finds that it can't write `failed`, it warns that the solver couldn't be told.
- No CSV file replaces anything. If a file takes the name of one that the run is going to write, that file is kept, and the run fails and names it. On a disk that has neither hard links nor a rename that refuses to replace, such as some shared folders, one that arrives at the very instant of the save could still be lost.
- `live.json` is the run's own once it has started, so a file that's then put there under that name is replaced.

**Memory**
- Memory doesn't grow with the number of intervals. With `--scans` it does grow with `live.json`, by about 70 bytes for each baseline of each scan that the run has reached. For 64 antennas and 1,000 scans, that's a file of 170 MB and 150 MB of memory.

## What's proved

The proofs cover the correlating itself. They start from the streams' headers and lengths, the delays, the flags and the scans as they were read, and assume that the streams don't change during the run. They stop where a sum, a discard or a row is handed over to be written.

- **Baselines.** Each pair of antennas has exactly one baseline number, below n(n-1)/2, with the lower antenna first.
- **Offsets.** A stream whose sample offset, with its delay added, is larger than one integration is never correlated.
- **Delays.** Each antenna's samples are all moved by exactly its own delay, on every baseline, and none is lost or changed. Without `--delays`, none is moved. The times below include the delays.
- **Frames.** Samples come only from frames that have the right checksum, antenna and number.
- **What's credited.** Each credit is one whole integration that's flagged on neither antenna, even in a run that later fails. It's the exact sum of lower × conjugate(upper) over the moments of that integration at which both antennas have a sample. With `--scans`, it lies wholly inside one scan, and is credited to that one.
- **Tallies.** After each credit, every tally equals the sum of its baselines, in the whole run and in each scan, and the scans add up to the whole run. A credit adds exactly its visibility, and changes no other baseline or scan. It's refused only if a sum would reach 2^53, and then changes nothing. Reading the sums gives each under its own antenna, baseline and scan. This is proved of one credit or read at a time. That the locks keep other cores out meanwhile is only tested.
- **Exactly once.** If the correlating reaches its end, each integration that both antennas of a baseline recorded has been settled once: discarded if it's flagged or off scan, and otherwise credited. Nothing else is credited or discarded. A discard names its baseline, and each of its reasons once. Without `--scans`, nothing that was recorded is off scan.
- **Intervals.** Each integration of a scan is in exactly one of its intervals, which are cut as `--average` says. A row has the exact sum of what its baseline kept in its interval, and how many integrations it kept and discarded there. If the correlating reaches its end, there's one row for each interval and baseline that kept or discarded anything, and no others. So each kept integration is in exactly one row.
- **Ended baselines.** Once either of a baseline's streams has ended, the baseline isn't taken through any later piece of the recording.
- **One folder.** A run opens its output folder once, and writes nowhere else.
- **Failures.** If the correlating or any save fails, the run tries to make `live.json` say `failed`. That it then does is only tested.
- **Nothing replaced.** Every save but `live.json`'s asks the system to refuse a name that's taken.

The main claims are on `run` in src/correlator.stet and in src/main.stet, and on `Ledger` in src/proofs/tallies.stet. `stet prove --thorough` proves them all.

Some things are checked as the program runs, and fail the run if they're wrong. Those are every frame's checksum and number, that no sum would grow too large to be exact, and that no stream looks written over, cut or touched.

## What's only tested

**Reading the input**
- A stream is opened and its length is worked out rightly, and the three tables are read in full. Any of them is refused if it's damaged.
- A stream that's written over, cut or touched during the run is refused, and one that gains whole frames at any moment is accepted.
- No recording is changed.

**The results**
- A run on good input succeeds. Exit code 0 and the state `finished` mean that the correlating reached its end, and wasn't cut short by a damaged frame or another failure.
- The five files are written rightly, which includes the averages, the order of the discards and of the intervals' rows, and which scans `live.json` lists. The results equal those of two plain correlators.
- A run with delays writes just what it would if the headers had been rewritten.

**What the solver sees**
- Whenever the sums are read, they balance and are made of whole, unflagged integrations, each counted once, even in a run that fails. So do each scan's, and the scans add up to the whole run.
- Simulations check that at every step, of the sums and of `live.json`, in many orders of the cores and with a failing disk. A script checks it on the built program as a solver would, with flags, scans and late starts.

**Signals, failures and the folder**
- A signal at any step stops a run and tells the solver, even on a slow disk or while a `live.json` of over 2 GB is being saved.
- Whichever call of the disk fails, `live.json` doesn't stay `running`, or else the disk stayed broken and the run gave a warning.
- After a crash or a disk failure, no file of results is partly written.
- A run keeps out of a folder that's in use or has results, and fails without touching a result that arrives at any later step.

**Time and memory**
- A recorder that's left on costs about what reading its stream does, and a few cost about what their own baselines do. A damaged frame there still fails the run.
- Memory doesn't grow with the number of intervals.

`stet test --thorough --scripts` runs the tests. Each module's are beside it, those of the whole command are in src/command/, and the scripts in test/ run the built program. slow/many_scans.py takes too long for that, so run it by hand, as its first lines say.
