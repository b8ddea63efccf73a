# Notes

## Open questions

- **What is the array's framing?** SPEC.md doesn't give it, so this program defines one, which README.md describes, along with the flag log's columns. If the array already has its own, `src/framing.stet` and `src/stream.stet` have to follow it.
- **Does a flag cost the other baselines their integration?** "Either antenna" is read as the two ends of one baseline. A flag on antenna 2 discards that integration on every baseline that includes antenna 2, and baseline 0–1 keeps it.
- **Should the upper antenna's tally get the conjugate?** Many solvers expect that. SPEC.md says that a tally is the sum of the visibilities, so both antennas get the same value.
- **Is the calibration solver a separate program?** It's taken to be. The tool publishes the tallies for it as the run goes on, and solves for no gains itself.
- **What is a sample offset?** It's taken to be how many samples late a stream starts on the array's clock, so it's never negative.

## Rules that must always hold

1. Whenever anyone reads the tallies, each antenna's equals the sum of the kept visibilities of the baselines that include it. Nobody sees one antenna credited and the other not.
2. An integration that's flagged on either antenna adds nothing to any tally or average, and every other integration adds exactly once.
3. The discard report lists each discarded integration of a baseline once, however many flags it has.
4. Each pair of antennas has exactly one baseline number, below n(n-1)/2, and the lower antenna comes first.
5. No stream whose sample offset is larger than one integration is ever correlated.
6. Only samples that were taken at the same moment are multiplied, and never ones from a damaged frame.
