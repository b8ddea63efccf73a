# Notes

## Open questions

None.

## Rules that must always hold

1. Whenever anyone reads the tallies, each antenna's equals the sum of the kept visibilities of the baselines that include it. Nobody sees one antenna credited and the other not.
2. An integration that's flagged on either antenna adds nothing to any tally or average, and nor does one that's off scan. Every other integration adds exactly once. Nobody sees part of one.
3. The discard report lists each discarded integration of a baseline once, however many flags it has, and whether or not it's also off scan.
4. Each pair of antennas has exactly one baseline number, below n(n-1)/2, and the lower antenna comes first.
5. No stream whose sample offset, with its delay added, is larger than one integration is ever correlated.
6. Only samples that were taken at the same moment are multiplied, and never ones from a damaged frame.
7. No CSV file of results ever replaces a file, whenever that file arrived. A run never starts in a folder that has another run's `live.json`.
8. Each kept integration is in exactly one row of `intervals.csv`, the one for its baseline and time, so a baseline's rows add up to its whole-run sums.
9. Whenever the solver reads, each scan's tallies equal the sums of that scan's baselines, and the scans add up to the whole run. Only a `failed` file may leave the scans out, and then it leaves them all out.
10. Each delay moves its own antenna's samples by exactly that much, on every baseline that includes it, and moves no other antenna's.
11. The recordings themselves are never changed.
12. Adding whole, valid frames to a stream after a run has started never fails it or changes its results.
13. After a failure or one signal, `live.json` doesn't say `running`, so long as the disk can be written.

## Other rules

- The array's framing and the flag log's columns are the ones that README.md describes.
- "Either antenna" means the two ends of one baseline. A flag on antenna 2 discards that integration on every baseline that includes antenna 2, and baseline 0–1 keeps it.
- Both antennas' tallies get the same value. The upper antenna's doesn't get the conjugate.
- The calibration solver is a separate program. This one publishes the tallies for it, and solves for no gains.
- A sample offset is how many samples late a stream starts on the array's clock, so it's never negative.
- Streams may differ in length by any amount. So one that has lost whole frames from its end passes for a shorter recording.
- A stream that's written over by a longer one goes unnoticed if the frame that was its last is the same in both.
- Each visibility is credited in a step of its own. With integrations of under about 200 samples the cores compete for the tallies, and four can take twice as long as one (`STET_CORES=1`).
- A baseline only has the integrations in which both of its antennas recorded. One that's partly recorded is kept with a smaller weight. One with no shared samples is neither kept nor reported, even if it's flagged or off scan.
- A flag discards an integration if it covers any sample of that period, whether or not the sample was recorded.
- A baseline that kept nothing has empty cells for its average, and a weight of 0.
- A baseline's integrations are added in order of time, so the solver sees the sum of its first few kept ones. Baselines don't keep in step with each other.
- Discards are in order of integration, and then of baseline.
- A run needs at least two streams, and they have to be regular files. An antenna that recorded nothing needs a stream with just a header.
- Renaming or removing a stream during a run, or replacing it by a rename, has no effect.
- A damaged, lost or cut-off frame fails the run, even in an integration that's flagged or off scan, or after every other stream has ended, and no results are written.
- No option can be given twice, so several flag logs have to be joined into one.
- The flag log needs its header line, and may have more columns. A row that ends at or before its start, or names an antenna with no stream, fails the run.
- A quoted cell in the flag log that has a line break and three or more commas fails the run, since two stray quotes may be hiding a flag there.
- Whether an integration is in a scan goes by its whole period, even if only part of that was recorded. One that straddles two scans is off scan, even if they touch and have the same source.
- An integration that's off scan is in no interval, so no row of `intervals.csv` counts it as discarded.
- An interval keeps its own `start` and `end`, even if the recording stops before that.
- Scans that share a sample overlap, even if they share no integration. A source of only spaces is empty, and a line break is refused in any cell of the scan list, including the header and extra columns.
- `live.json` lists every scan that has kept anything, since the solver needs the earlier calibrators. So with `--scans`, that file and the memory behind it grow with scans × baselines, by about 70 bytes of memory for each. For 64 antennas and 1,000 scans, that's a file of 170 MB and 150 MB of memory.
- With `--average` alone, `live.json` has no `scans`. If nothing was recorded, `intervals.csv` has just its header.
- A delay can carry an antenna's last samples into a later integration. With `--average` alone, the run's one scan then goes on to the end of that one.
- An antenna that's listed twice in the table of delays is refused even if both rows agree, and a delay that's too large is refused even if its antenna recorded nothing. A line break is refused in any cell, including the header and extra columns.
- Sums are whole numbers, and are never rounded. A run fails if one would reach 2^53, even just a scan's or an interval's, which takes at least 2^38 products. So an integration can have at most 2^37 samples.
- A file that takes a result's name during a run fails it only when that result is complete, so the work is lost. A run with neither `--scans` nor `--average` ignores an `intervals.csv` that arrives after its start.
- A run keeps to the folder that it started in, even if that's renamed or a link to it is changed. It fails if the folder is removed.
- If `live.json` can't be updated, the run fails, even at its first save. If it can't be made to say `failed`, the run warns that the solver couldn't be told. It stays in the folder, along with any result that was already complete, so remove those to run there again. After a kill, a second signal or a power loss, a hidden, partly written file may be left. Input that's refused before the run starts leaves no `live.json`.
