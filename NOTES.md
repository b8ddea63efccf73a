# Notes

## Open questions

- **What is the array's framing?** SPEC.md doesn't give it, so this program defines one, which README.md describes, along with the flag log's columns. If the array already has its own, `src/framing.stet` and `src/stream.stet` have to follow it.
- **Does a flag cost the other baselines their integration?** "Either antenna" is read as the two ends of one baseline. A flag on antenna 2 discards that integration on every baseline that includes antenna 2, and baseline 0–1 keeps it.
- **Should the upper antenna's tally get the conjugate?** Many solvers expect that. SPEC.md says that a tally is the sum of the visibilities, so both antennas get the same value.
- **Is the calibration solver a separate program?** It's taken to be. The tool publishes the tallies for it as the run goes on, and solves for no gains itself.
- **What is a sample offset?** It's taken to be how many samples late a stream starts on the array's clock, so it's never negative.
- **Should streams of very different lengths be refused?** A file that has lost whole frames from its end passes for a shorter recording, and only the smaller weights show it. The alternatives are an end mark in the framing, or a limit on how far the lengths may differ.
- **Does anyone correlate a stream that's still being recorded?** It's allowed, and so a file that's written over by a longer one goes unnoticed if the frame that was its last is the same in both. Refusing every change would close that.
- **Are integrations of under about 200 samples used?** There the cores compete for the tallies, and four can take twice as long as one (`STET_CORES=1`). Crediting several integrations in one step would avoid that, but SPEC.md speaks of adding each visibility.

## Rules that must always hold

1. Whenever anyone reads the tallies, each antenna's equals the sum of the kept visibilities of the baselines that include it. Nobody sees one antenna credited and the other not.
2. An integration that's flagged on either antenna adds nothing to any tally or average, and every other integration adds exactly once. Nobody sees part of one.
3. The discard report lists each discarded integration of a baseline once, however many flags it has.
4. Each pair of antennas has exactly one baseline number, below n(n-1)/2, and the lower antenna comes first.
5. No stream whose sample offset is larger than one integration is ever correlated.
6. Only samples that were taken at the same moment are multiplied, and never ones from a damaged frame.
7. A run never replaces another run's files.

## Other rules

- A baseline only has the integrations in which both of its antennas recorded. One that's partly recorded is kept with a smaller weight. One with no shared samples is neither kept nor reported, even if it's flagged.
- A flag discards an integration if it covers any sample of that period, whether or not the sample was recorded.
- A baseline that kept nothing has empty cells for its average, and a weight of 0.
- A baseline's integrations are added in order of time, so the solver sees the sum of its first few kept ones. Baselines don't keep in step with each other.
- Discards are in order of integration, and then of baseline.
- A run needs at least two streams, and they have to be regular files. An antenna that recorded nothing needs a stream with just a header. Frames that are added to a file after the run starts aren't read.
- A stream that's written over while the run still reads it fails the run, and so does one that's only `touch`ed. Renaming, removing or replacing it by a rename has no effect.
- A damaged, lost or cut-off frame fails the run, even in a flagged integration, and no results are written.
- No option can be given twice, so several flag logs have to be joined into one.
- The flag log needs its header line, and may have more columns. A row that ends at or before its start, or names an antenna with no stream, fails the run. One that's past the end of the recording has no effect.
- A quoted cell in the flag log that has a line break and three or more commas fails the run, since two stray quotes may be hiding a flag there.
- Sums are whole numbers, and are never rounded. A run fails if one would reach 2^53, which takes at least 2^38 products. So an integration can have at most 2^37 samples.
- A run keeps to the folder that it started in, even if that's renamed or a link to it is changed. It fails if the folder is removed.
- If `live.json` can't be updated, the run fails. After a failure, Ctrl-C, SIGTERM or SIGHUP, its state is `failed`. It stays in the folder, along with any result that was already complete, so remove those to run there again. After a kill or a power loss, it still says `running`, and a hidden, partly written file may be left. Input that's refused before the run starts leaves no `live.json`.
