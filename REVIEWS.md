# Reviews

## 2027-01-07, after stated adducts (195b202)
Two bugs, both about time, and both needing thousands of sightings of a stated heavy peak that has no
parent. No feature was lost, nothing panicked, and every group was the one that README.md's rules give.

### Bugs
1. **Correctly stated adducts can take minutes, where the same features unstated take two seconds.**
   With `--isotopes 2`, send these two lines for each k from 0 to 2,999, with a new name each time.
   They're glucose and its second heavy peak, with the first heavy peak missed.

       FEATURE <name> 181.070664 1 60 <1000000 - k> [M+H]+
       FEATURE <name> 183.077374 1 60 <5000 - k> [M+H]+/13C2

   - *Right:* seconds. Without the last field, the 6,000 features take 1.7 s. README.md has stated
     adducts as the faster case, and warns of cubic time only where some sightings state nothing.
   - *Seen:* 182 s. With random intensities, 1,000, 2,000 and 4,000 features took 0.9, 8 and 54 s, and
     `/13C1` with `/13C2` and no step 0 took about the same. Spread over 20 minutes, as a background
     ion is, at 20 pairs a second, 48,000 features took 53 s, against 6 s unstated.
2. **One feature can hold up every client, and a shutdown, for far longer than four seconds.** With
   `--isotopes 2`, send `FEATURE f<k> 182.074019 1 60 <1000 + k> [M+H]+/13C1` for each k from 0 to
   19,999, and read the replies. Then send `FEATURE p 182.074019 1 60 5`, and SIGTERM half a second later.
   - *Right:* README.md says that the server exits within about four seconds.
   - *Seen:* it exited 7.6 s after the signal, and 17 s after with 30,000 sightings. The subscriber
     did get the last revision. With no signal, and `FEATURE p 181.070664 1 60 5 [M+H]+` as the last
     line, another client's `STATUS` waited 19 s, for a revision of one ion.

### For the owner to decide
- **A stated heavy peak with no parent isn't read as stated.** This is the open question in NOTES.md.
  The ticket has a feature read as stated even on its own. Each of these, with `--isotopes 2`, gets
  `OK`, and no reply shows that the stated step was dropped:
  - `FEATURE g 182.074019 1 60 700 [M+H]+/13C1` is listed at 181.066743, and not at 180.063388. It then
    takes in `FEATURE u 204.055964 1 60 100 [M+Na]+`, which the station said was another molecule. A
    second sighting of `g` is listed as a second group, with the same mass and time.
  - `FEATURE p1 1201.508954 2 120 900 [M+2H]2+/13C1` and `FEATURE p2 1202.010631 2 120 700 [M+2H]2+/13C2`
    are one molecule of 2,400 Da whose lightest peak was missed. They're listed as two, at 2401.003355
    and 2402.006709.
  - `FEATURE q0 181.070664 1 300 1000 [M+H]+` and `FEATURE q1 182.074019 1 300 400 [M+H]+/13C1` are
    listed as two molecules, since 40% is over the intensity rule's 36%.

  Both bugs above need such peaks, so settle this before they're mended.
- **Anyone who can connect can fill the batch.** One connection brought it to `ERR full` with 295,000 features, at
  256 MB. No feature can be withdrawn, even one with a wrongly stated adduct, and a restart loses the
  batch. README.md and NOTES.md have no sign-in, no quotas and no saving as deliberate.

### What was tried, and held
- 350,000 arrivals in crowded batches, each compared with a new model written from README.md. They had
  every `--isotopes`, 0 to 1000 ppm, molecules up to 900,000 Da, ties, and right and wrong statements.
- 360,000 features, 40% of them stated, from eight stations at once, in two orders. The groups were the
  same, and a subscriber's copy had the groups and counts that the pages of `RANGE` gave.
- Misspelled adducts and steps, the lightest and heaviest readings, exponents, signs, the largest
  intensity, tabs, CRLF, bytes that aren't UTF-8, and the line limit.
- 800 connections racing for one name with different statements, a line split around a revision, a
  line cut off or left for a minute, and SIGTERM among a station's features.
- Twelve analysts at once asking for a range as large as the batch, at 32 to 256 MB, up to a full batch.
- The limit above 500 Da, which the ticket settles. It's as README.md says, and stating the apex's
  adduct avoids it.

## 2027-01-07, a second look at the same code (af3e876)
Two bugs, both about clients that share the memory with a large batch. The server never exited, no
acknowledged feature was seen to be lost, and every group that was compared with a model was the one
that README.md's rules give. The bugs of the review above weren't tried again.

### Bugs
1. **A few slow readers can cut off the stations, and lock everyone out, where `ERR full` is due.**
   With `STET_MEMORY=256M`:
   - Send `FEATURE <k, padded to 64 digits> 200 1 <6k> 5` for each k from 0 to 109,999.
   - Have eight analysts send `RANGE 0 250`, 0.3 s apart. Each gets `OK`, and reads 20 KB a second.
   - Have a station send `FEATURE s:<k> <300 + k % 1000> 1 <k / 1000 * 20> 5`, with k from 0 up and
     whole division, and read its replies.

   *Right:* each feature gets `OK` or `ERR full`, and queries still work. README.md has `ERR full`
   come before the memory runs out. With up to five such analysts, it does.

   *Seen:* after about 127,500 features the station lost its connection, with no `ERR`. A subscriber
   that was keeping up was reset too. That happened in every run with eight analysts. In some, the
   server answered again within a second or two. In one where the station kept trying, every
   `FEATURE`, `STATUS` and `HISTORY 1 1` was then reset or unanswered for over two minutes, until the
   analysts disconnected. The batch was still there afterward.

   It doesn't need a large reply or long names. At 64M, with 40,000 lone features, 100 clients that
   sent `SUBSCRIBE 1` and read 20 KB a second got the station reset after 8,779 more.
2. **Subscribers that catch up on a full batch are reset, even if they read at once.** With
   `STET_MEMORY=16M`, send `FEATURE <k, padded to 64 digits> <200 + k % 1000 * 7> 1 <k / 1000 * 20> 5`
   until `ERR full`. Then have twelve clients send `SUBSCRIBE 1` together, and read as fast as they can.
   - *Right:* each gets every revision. README.md says that queries still work on a full batch, and that
     no revision is ever refused.
   - *Seen:* in three rounds of four, six to nine were reset, with no `ERR`. One client alone never
     was. Other full batches did the same to some of 24 subscribers at 24M, 32M and 64M, and to all of
     24 `HISTORY 1` at 16M. It wasn't seen at 96M or 256M, so it matters only on a small limit.

### For the owner to decide
These follow the rules as they're written, but give a wrong mass or a short batch with no warning.
- **A weak adduct whose lightest peak was missed can make a molecule 1 Da too heavy.** README.md's
  limits don't have this. With `--isotopes 5`, the first four lines give one group of 2400.000000. The
  last two move all but `h0` to a group of 2401.003355, since that reading has more pairs.

      FEATURE h0 2401.007276 1 60 770
      FEATURE h1 2402.010631 1 60 1000
      FEATURE h2 2403.013986 1 60 650
      FEATURE h3 2404.017341 1 60 280
      FEATURE n1 2423.992576 1 60 100
      FEATURE n2 2424.995931 1 60 65

  Made-up molecules with three adducts, natural carbon-13 and a detection floor were all right below
  1,800 Da. From there to 3,500 Da, 92 of 3,000 were too heavy, and from there to 6,000 Da, 816 of
  2,577. Each had its lightest protonated peak sent.
- **A stated adduct doesn't help a stronger sighting of the same ion.** `FEATURE a 203.052609 1 60 900
  [M+Na]+` and `FEATURE b 203.052609 1 60 1000` are listed as two molecules, and `b` is 22 Da too
  heavy, which is the ticket's complaint. If `a` has an intensity of 1100, they're one group.
- **An apex beyond `--isotopes` takes peaks from its own molecule.** README.md only says that such a
  peak stays outside. With `--isotopes 1`, a molecule of 4,000 Da whose protonated peaks have the
  intensities 430, 930, 1000 and 720 is listed as three, and its step 1 is under 4001.003355.
- **A station that closes without reading its replies loses nearly everything,** as NOTES.md warns. Of
  5,000 features sent that way, 267 were kept, though its write and its close both succeeded.
- **A steadily rising background ion is slow as well as large.** "Size" gives only its memory. At two
  sightings a second, 2,000 took 4 s, 25 s and 30 s with `--isotopes` 0, 3 and 5, and 3,613 filled
  256M. With 0.1% of noise in the intensities, 5,000 took under 2 s and 11 MB.

### What was tried, and held
- 90,000 arrivals, with each revision compared with a new model, and then `RANGE` and `GROUP`. They had
  windows of 0, 1 ms and 1 h, the first and last times, and masses from 0.000001 to 999,900 Da.
- The build from before the ticket, with nothing stated: the same replies to 1,000 of those batches,
  and about the same time and memory for a million features.
- Filling the batch at 14 memory limits from 16M to 160M, and a last feature that moves all the others.
- A subscriber's own requests among 40 busy stations, 500 subscribers, and a pause of 69 s in mid-line.
- SIGTERM with subscribers at five distances behind that had half closed, or sent half a line, a bad
  line or more requests. None got a normal close with a short copy, nor did any at SIGHUP.
- SIGTERM with 8 million features in 4 GB, which took 1.5 s, and bad options.
- A subscriber that read 5 KB a second got everything. At 2 KB a second it was reset after a minute,
  which is the listener's way with a slow reader.
