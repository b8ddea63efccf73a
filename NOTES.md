# Notes

## Open questions

None.

## Rules that must always hold

1. Whenever anyone reads the sums, each antenna's tally equals the sum of the kept visibilities of the baselines that include it, in the whole run and in each scan, and the scans add up to the whole run. Nobody sees one antenna credited and the other not. Only a `failed` file may leave the scans out, and then it leaves them all out.
2. An integration that's flagged on either antenna of a baseline, or is off scan, adds nothing to any tally or average, and the discard report lists it once for that baseline, however many reasons it has. Every other integration adds exactly once, and nobody sees part of one.
3. Each kept integration is in exactly one row of `intervals.csv`, the one for its baseline and time, so a baseline's rows add up to its whole-run sums.
4. Each pair of antennas has exactly one baseline number, below n(n-1)/2, and the lower antenna comes first.
5. Each delay moves its own antenna's samples by exactly that much, on every baseline that includes it, and moves no other antenna's. No stream whose sample offset, with its delay added, is larger than one integration is ever correlated.
6. Only samples that were taken at the same moment are multiplied, and never ones from a damaged frame.
7. A run never changes a recording, and no CSV file of results ever replaces a file, whenever that file arrived. A run never starts in a folder that has another run's `live.json`.
8. Adding whole, valid frames to a stream after a run has started never fails it or changes its results.
9. After a failure or one signal, `live.json` doesn't say `running`, so long as the disk can be written.

## Other rules

Streams:
- Streams have to be regular files, and may differ in length by any amount. An antenna that recorded nothing needs a stream with just a header.
- A frame that's damaged, or lost from before the last, fails the run, even in an integration that's flagged or off scan, or after every other stream has ended, and no results are written.
- Renaming or removing a stream during a run, or replacing it by a rename, has no effect.

Options and tables:
- No option can be given twice, so several flag logs have to be joined into one.
- A row of the flag log that ends at or before its start, or names an antenna with no stream, fails the run.
- A quoted cell in the flag log that has a line break and three or more commas fails the run, since two stray quotes may be hiding a flag there.
- Scans that share a sample overlap, even if they share no integration. A source of only spaces is empty.
- An antenna that's listed twice in the table of delays is refused even if both rows agree, and a delay that's too large is refused even if its antenna recorded nothing.

What's kept and discarded:
- A baseline only has the integrations in which both of its antennas recorded. One that's partly recorded is kept with a smaller weight. One with no shared samples is neither kept nor reported, even if it's flagged or off scan.
- Flags and scans go by an integration's whole period, even if only part of that was recorded. An integration that straddles two scans is off scan, even if they touch and have the same source.
- An integration that's off scan is in no interval, so no row of `intervals.csv` counts it as discarded.

Results:
- Both antennas' tallies get the same value. The upper antenna's doesn't get the conjugate.
- Sums are whole numbers, and are never rounded. A run fails if one would reach 2^53, even just a scan's or an interval's, which takes at least 2^38 products.
- A baseline that kept nothing has empty cells for its average, and a weight of 0.
- Discards are in order of integration, and then of baseline.
- An interval keeps its own `start` and `end`, even if the recording stops before that. With `--average` alone, the run's one scan takes in any integration that a delay carries samples into. If nothing was recorded, `intervals.csv` has just its header.
- A baseline's integrations are added in order of time, so the solver sees the sum of its first few kept ones. Baselines don't keep in step with each other.
- Each visibility is credited in a step of its own. With integrations of under about 200 samples the cores compete for the tallies, and four can take twice as long as one (`STET_CORES=1`).

The output folder:
- A run keeps to the folder that it started in, even if that's renamed or a link to it is changed. It fails if the folder is removed.
- A file that takes a result's name during a run fails it only when that result is complete, so the work is lost.
- If `live.json` can't be updated, the run fails, even at its first save.
- A failed run leaves `live.json` in the folder, along with any result that was already complete, so remove those to run there again. Input that's refused before the run starts leaves no `live.json`.
- After a kill, a second signal or a power loss, a hidden, partly written file may be left.
