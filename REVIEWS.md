# Reviews

## 2027-01-07, after stated adducts (195b202)
Two bugs, both about time, and both needing thousands of sightings of a stated heavy peak that has no
parent. No feature was lost, nothing panicked, and every group was the one that README.md's rules give.

### Bugs
1. **Correctly stated adducts can take minutes, where the same features unstated take two seconds.**
   With `--isotopes 2`, send these two lines for each k from 0 to 2,999, with a new name each time.
   They're glucose and its second heavy peak, with the first heavy peak missed.

       FEATURE <name> 181.070664 1 60 <1000000 - k> [M+H]+
       FEATURE <name> 183.077374 1 60 <5000 - k> [M+H]+/13C2

   - *Right:* seconds. Without the last field, the 6,000 features take 1.7 s. README.md has stated
     adducts as the faster case, and warns of cubic time only where some sightings state nothing.
   - *Seen:* 182 s. With random intensities, 1,000, 2,000 and 4,000 features took 0.9, 8 and 54 s, and
     `/13C1` with `/13C2` and no step 0 took about the same. Spread over 20 minutes, as a background
     ion is, at 20 pairs a second, 48,000 features took 53 s, against 6 s unstated.
2. **One feature can hold up every client, and a shutdown, for far longer than four seconds.** With
   `--isotopes 2`, send `FEATURE f<k> 182.074019 1 60 <1000 + k> [M+H]+/13C1` for each k from 0 to
   19,999, and read the replies. Then send `FEATURE p 182.074019 1 60 5`, and SIGTERM half a second later.
   - *Right:* README.md says that the server exits within about four seconds.
   - *Seen:* it exited 7.6 s after the signal, and 17 s after with 30,000 sightings. The subscriber
     did get the last revision. With no signal, and `FEATURE p 181.070664 1 60 5 [M+H]+` as the last
     line, another client's `STATUS` waited 19 s, for a revision of one ion.

### For the owner to decide
- **A stated heavy peak with no parent isn't read as stated.** This is the open question in NOTES.md.
  The ticket has a feature read as stated even on its own. Each of these, with `--isotopes 2`, gets
  `OK`, and no reply shows that the stated step was dropped:
  - `FEATURE g 182.074019 1 60 700 [M+H]+/13C1` is listed at 181.066743, and not at 180.063388. It then
    takes in `FEATURE u 204.055964 1 60 100 [M+Na]+`, which the station said was another molecule. A
    second sighting of `g` is listed as a second group, with the same mass and time.
  - `FEATURE p1 1201.508954 2 120 900 [M+2H]2+/13C1` and `FEATURE p2 1202.010631 2 120 700 [M+2H]2+/13C2`
    are one molecule of 2,400 Da whose lightest peak was missed. They're listed as two, at 2401.003355
    and 2402.006709.
  - `FEATURE q0 181.070664 1 300 1000 [M+H]+` and `FEATURE q1 182.074019 1 300 400 [M+H]+/13C1` are
    listed as two molecules, since 40% is over the intensity rule's 36%.

  Both bugs above need such peaks, so settle this before they're mended.
- **Anyone who can connect can fill the batch.** One connection brought it to `ERR full` with 295,000 features, at
  256 MB. No feature can be withdrawn, even one with a wrongly stated adduct, and a restart loses the
  batch. README.md and NOTES.md have no sign-in, no quotas and no saving as deliberate.

### What was tried, and held
- 350,000 arrivals in crowded batches, each compared with a new model written from README.md. They had
  every `--isotopes`, 0 to 1000 ppm, molecules up to 900,000 Da, ties, and right and wrong statements.
- 360,000 features, 40% of them stated, from eight stations at once, in two orders. The groups were the
  same, and a subscriber's copy had the groups and counts that the pages of `RANGE` gave.
- Misspelled adducts and steps, the lightest and heaviest readings, exponents, signs, the largest
  intensity, tabs, CRLF, bytes that aren't UTF-8, and the line limit.
- 800 connections racing for one name with different statements, a line split around a revision, a
  line cut off or left for a minute, and SIGTERM among a station's features.
- Twelve analysts at once asking for a range as large as the batch, at 32 to 256 MB, up to a full batch.
- The limit above 500 Da, which the ticket settles. It's as README.md says, and stating the apex's
  adduct avoids it.
