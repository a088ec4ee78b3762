# Notes

## Rules that must always hold
1. Every feature is in exactly one group, at every revision. None is lost or counted twice.
2. Revision numbers only rise, a past revision never changes, and a subscriber misses none.
3. Every member of a group elutes within the window around the group's apex, and its neutral mass agrees
   with the group's. Two masses agree exactly when their difference times a million is at most the
   tolerance times the larger.
4. A feature is only given an adduct of its own charge. Its neutral mass is the one that the adduct
   table implies, less 1.003355 for each of its steps, of which it has at most `--isotopes`. That mass
   is above 0.
5. At every revision, a feature with a stated adduct is read as exactly that adduct and step.
6. At every revision, every heavy peak that states nothing, even an apex, has a parent in its own
   group. That's a member with the same adduct, one step lower, whose intensity times the group's
   neutral mass in daltons is at least 500 times the heavy peak's.
7. The groups depend on which features have arrived, and not on the order that they arrived in, with
   any `--isotopes`.
8. A batch with no readers can take about 70% of the memory limit, and no query takes the server past
   that limit, since that would lose the batch. A client that keeps reading is never cut off for lack
   of memory, whatever the others ask for and however slowly they read.
9. At a shutdown, a subscriber that's closed normally has every revision, from its first on, that any
   client was ever told of, however the signal falls among the stations' requests. A feature that's
   refused as `stopping` is in no group and no revision.

## Other rules
**Groups**
- The adduct table is fixed. It has positive ions of one molecule.
- Members' masses and times aren't compared with each other's. So two members, even a heavy peak and
  its parent, may be up to twice the tolerance apart, and twice the window.
- A group may have the same adduct several times, as when several stations see one ion.
- A stated heavy peak is no parent for another sighting of itself. So one that states nothing, and has
  no parent, is listed as another molecule.

**Replies**
- `GROUP` lists the members after the apex in their order of arrival. So does a revision after its
  first ion, and so does `RANGE` for apexes of equal mass.
- A new apex renames its group, so its revision has every member again.
- A page never splits a revision, or groups of equal mass, and a `GROUP` never comes in pages. So any
  of them may run past 1,000 lines.
- Each page of a `RANGE` is of the revision that it names, so a group that changes between pages may be
  in both or in neither.

**Requests**
- A number may have a sign. Only an m/z, a mass or a time may have a decimal point or an exponent, as
  in `1.5e3`.
- A blank line is an unknown command, so it closes the connection.
- A last line with no newline is ignored, since it may have been cut off.
- Stations have no quotas, so one may fill the batch for all.

**Connections**
- A client is disconnected after an hour of silence unless it has subscribed. Any client is
  disconnected after a minute of not reading what it's sent, or a minute after its latest byte if it's
  in the middle of a line.
- A station that closes without reading its replies resets its own connection, and loses the features
  that the server hadn't yet read.
- A subscriber that closes its sending side gets the revisions so far, and is then disconnected.
  If a shutdown has begun by then, it gets them through the batch's last. So does one that's being
  disconnected for a bad line or a timeout, and they may come after its `ERR`.
