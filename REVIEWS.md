# Reviews

## 2027-01-07, at 21d48ef

Two bugs. Neither gives a wrong sum.

### What was tried

All on the built program, with four cores and an ext4 disk.
- 9,244 random runs against a new model, with delays, flags, scans, intervals, empty streams and integrations of 1 to 2^37 samples. All five files agreed, and each offset that was too large was refused.
- About 100 odd tables, flag logs, scan lists and options, such as `1e3`, `1.000`, huge numbers, stray quotes, repeated columns, a byte-order mark and a pipe. Each was read rightly or refused.
- Streams and output folders reached through links, links named like results, and the same stream twice.
- During a run: adding to, copying over, cutting, renaming and removing a stream, removing the folder, a second run, signals, `nohup`, a kill and a restart, and a failing write.
- Sizes up to 1,100 antennas, 100,000 scans, a million flags and 5.6 million rows.

### Bugs, worst first

**1. Adding a frame to a stream during a run sometimes fails the run.**
- Input: two streams of 20,000 frames of 1,000 samples, with offset 0, and `correlate -i 1000 -o out 0.bca 1.bca`. Once `out/live.json` exists, add the next whole, valid frame to each stream, with one `write` in append mode after a random wait of up to 5 ms. Cut the streams back and repeat a few hundred times, since it depends on timing.
- Right answer: exit 0, with the results of the first 20,000 frames. NOTES.md says that a stream may be correlated while it's still being recorded, and that frames added after the start aren't read.
- What it did: 14 of 750 runs exited with 1, saying of a stream "it has changed since it was read". `live.json` said `failed`. Nothing had been written over. With four streams that each gained a frame about every 20 ms, whatever the run was doing, 1 of 2,318 runs failed.

**2. With a very large `live.json`, SIGTERM leaves the solver believing that the run goes on.**
- Input: 128 streams of 1,000 frames of 1,000 samples, `-i 250`, and `--scans` with 4,000 touching scans of 250 samples. Send one SIGTERM half a second after `live.json` passes 1.8 GB, which took about a minute.
- Right answer: the state is `failed`, as NOTES.md promises after SIGTERM. It allows `running` and a partly written file only after a kill or a power loss.
- What it did: after 5 s it printed "stopped: the grace period after a signal ran out". `live.json` still said `running`, and a hidden file of 1.9 GB was left beside it. Smaller runs stopped properly, in 0.8 s at 180 MB and 4.7 s at 1.3 GB, so a slower machine would meet this sooner.

### For the owner to decide

These follow README.md or NOTES.md, but could hurt a user.
- **A stream that's written over can still give a wrong answer with exit 0,** if it ends up longer and the frame that was its last is the same. During a run, I added a frame to a stream and then rewrote its earlier frames in place. The average's real part was 2,700 and not 10,754. Copying a longer night over a paused run's stream did the same, where both had a frame of zeros at that place.
- **A stream that lost whole frames from its end gives exit 0 and no warning.** With half of one cut off, only the weight and the number of integrations showed it.
- **A stream that's still being recorded is refused unless the recorder writes whole frames.** With one that used C's buffered `fwrite`, 20 of 20 runs exited with 1, saying "the file ends partway through a frame". NOTES.md allows such a stream, but also refuses a cut-off frame.
- **A delay that takes an offset past one integration is refused,** such as 2,001 with `-i 2000`, though the ticket doesn't list that refusal. This is the open question in NOTES.md.
