# Reviews

The five bugs below have been mended. The owner settled the other points as the program behaves, and README.md gives each limit.

## 2027-01-07, at 21d48ef

Two bugs. Neither gives a wrong sum.

### What was tried

All on the built program, with four cores and an ext4 disk.
- 9,244 random runs against a new model, with delays, flags, scans, intervals, empty streams and integrations of 1 to 2^37 samples. All five files agreed, and each offset that was too large was refused.
- About 100 odd tables, flag logs, scan lists and options, such as `1e3`, `1.000`, huge numbers, stray quotes, repeated columns, a byte-order mark and a pipe. Each was read rightly or refused.
- Streams and output folders reached through links, links named like results, and the same stream twice.
- During a run: adding to, copying over, cutting, renaming and removing a stream, removing the folder, a second run, signals, `nohup`, a kill and a restart, and a failing write.
- Sizes up to 1,100 antennas, 100,000 scans, a million flags and 5.6 million rows.

### Bugs, worst first

**1. Adding a frame to a stream during a run sometimes fails the run.**
- Input: two streams of 20,000 frames of 1,000 samples, with offset 0, and `correlate -i 1000 -o out 0.bca 1.bca`. Once `out/live.json` exists, add the next whole, valid frame to each stream, with one `write` in append mode after a random wait of up to 5 ms. Cut the streams back and repeat a few hundred times, since it depends on timing.
- Right answer: exit 0, with the results of the first 20,000 frames. NOTES.md says that a stream may be correlated while it's still being recorded, and that frames added after the start aren't read.
- What it did: 14 of 750 runs exited with 1, saying of a stream "it has changed since it was read". `live.json` said `failed`. Nothing had been written over. With four streams that each gained a frame about every 20 ms, whatever the run was doing, 1 of 2,318 runs failed.

**2. With a very large `live.json`, SIGTERM leaves the solver believing that the run goes on.**
- Input: 128 streams of 1,000 frames of 1,000 samples, `-i 250`, and `--scans` with 4,000 touching scans of 250 samples. Send one SIGTERM half a second after `live.json` passes 1.8 GB, which took about a minute.
- Right answer: the state is `failed`, as NOTES.md promises after SIGTERM. It allows `running` and a partly written file only after a kill or a power loss.
- What it did: after 5 s it printed "stopped: the grace period after a signal ran out". `live.json` still said `running`, and a hidden file of 1.9 GB was left beside it. Smaller runs stopped properly, in 0.8 s at 180 MB and 4.7 s at 1.3 GB, so a slower machine would meet this sooner.

### For the owner to decide

These follow README.md or NOTES.md, but could hurt a user.
- **A stream that's written over can still give a wrong answer with exit 0,** if it ends up longer and the frame that was its last is the same. During a run, I added a frame to a stream and then rewrote its earlier frames in place. The average's real part was 2,700 and not 10,754. Copying a longer night over a paused run's stream did the same, where both had a frame of zeros at that place.
- **A stream that lost whole frames from its end gives exit 0 and no warning.** With half of one cut off, only the weight and the number of integrations showed it.
- **A stream that's still being recorded is refused unless the recorder writes whole frames.** With one that used C's buffered `fwrite`, 20 of 20 runs exited with 1, saying "the file ends partway through a frame". NOTES.md allows such a stream, but also refuses a cut-off frame.
- **A delay that takes an offset past one integration is refused,** such as 2,001 with `-i 2000`, though the ticket doesn't list that refusal. This is the open question in NOTES.md.

## 2027-01-07, second review, at ae7b1f7

Three bugs. None gives a wrong sum. The code is the same as in the review above, so its findings stand, and I looked elsewhere.

### What was tried

All on the built program, with four cores. The random runs and the largest inputs used the release build too.
- 1,193 random runs against a new model, on streams long enough to be read in several pieces, with flags, scans, delays and integrations that end on or next to a multiple of 2^18 samples. They had a cold disk cache and `STET_CORES` from 1 to 64. All five files agreed, and each of a solver's 180,122 reads balanced and held only whole integrations.
- 4,000 runs with one or two signals at a random moment, a signal during each slow sync, `timeout`, and closing the terminal. None left `running` or a partial file.
- A failure of each sync, write, rename, open, close and stat in turn, once and from then on, some failing reads, and low limits on open files. None gave a wrong or partial result, though a failing stat or close could leave a hidden file.
- About 65 more odd tables, such as CR-only lines, other encodings, near-duplicate columns, and quotes or control characters in a source, and each kind of table cut at every byte. Also odd paths and options, and links at the name of a hidden file.
- Streams of 4.4 GB, streams of very unequal length, and `--every` from 1 ms to 292 years.

### Bugs, worst first

**1. On a wide array, one stream that goes on after the others have ended costs minutes, though it adds nothing.**
- Input: 256 streams with offset 0 and frames of 10,000 samples, and `-i 1000`. Each has 10 frames, except that antenna 0 has 10,000 (200 MB), as if its recorder had been left on. NOTES.md says that streams may differ in length by any amount.
- Right answer: about 1.5 s. No baseline has a sample after the tenth frame. With antenna 0 cut to 10 frames the run takes 1.2 s, and with just one other antenna the whole 200 MB is read and checked in 0.1 s.
- What it did: it took 87 s in the release build, and wrote the same files byte for byte. With 128 antennas and `-i 100` it took 68 s, against 2.4 s. With 512 and `-i 1000`, I killed it after 400 s, against 8.7 s. Smaller arrays hardly notice: 64 antennas took 0.7 s with `-i 1000`, and 5.7 s with `-i 100`.

**2. One disk error at the first save of `live.json` leaves the solver believing that the run goes on.**
- Input: the example recording, with one failure of the folder's sync just after `live.json` first appears. I injected it, and `out` mustn't exist yet: `strace -f -e trace=fsync -e inject=fsync:error=EIO:when=3 correlate -i 1000 -o out tmp/night/*.bca`.
- Right answer: exit 1 with the state `failed`, as NOTES.md promises after a failure. The disk works again at once, and the same error at any later sync does give `failed`.
- What it did: it exited with 1 and left `running`. It didn't print its usual warning that the solver couldn't be told.

**3. Another run's result is replaced if it's moved into the folder during a run.**
- Input: start a run that takes a few seconds, with `-o out`. After one second, `mv earlier/tallies.csv out/`. This takes a person's slip, since a second run is kept out by the lock.
- Right answer: the earlier file is kept, since rule 7 in NOTES.md is that a run never replaces another run's files.
- What it did: it exited with 0 and no warning, and the only copy of the earlier tallies was gone.

### For the owner to decide

- **A table that's cut short can give a wrong answer with exit 0.** A last line needs no line break, so the delay `2,15` cut to `2,1` is accepted, and so is the scan `Cas A,5000,100000` cut to `Cas A,5000,10000`. All three kinds of table can also lose whole rows from their end unnoticed.
- **Flags can miss their data with no warning.** A flag whose times were Unix seconds, far past the recording's end, discarded nothing, as NOTES.md says. A flag that was added to the log during a run, for a time that the run hadn't reached, was ignored too, which neither NOTES.md nor README.md mentions. Both runs exited with 0.
- **A second Ctrl-C acts as a kill.** With a `live.json` of over 120 MB, two that were about a quarter of a second apart left `running` and a hidden file, in 3 of 3 runs. That's the library's way of stopping, but NOTES.md promises `failed` after Ctrl-C.
- **If the disk stays full or broken, the state stays `running`,** though NOTES.md allows that only after a kill or a power loss. The run does exit with 1 and say that the solver couldn't be told, but `live.json` has nothing by which the solver could see that the run is dead. I saw it with injected errors, and with a `live.json` that outgrew a 20 MB limit on a file's size.
