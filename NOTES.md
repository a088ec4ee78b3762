# Notes

## Open questions
None.

## Rules that must always hold
1. Every feature is in exactly one group, at every revision. None is lost or counted twice.
2. Revision numbers only rise, a past revision never changes, and a subscriber misses none.
3. Every member of a group elutes within the window around the group's apex.
4. A member's neutral mass is the one that the adduct table implies, less 1.003355 for each of its
   steps, of which it has at most `--isotopes`. That mass is above 0, and agrees with its group's. Two
   masses agree exactly when their difference times a million is at most the tolerance times the
   larger.
5. No feature is given an adduct whose charge differs from its own.
6. The groups depend on which features have arrived, and not on the order that they arrived in, with
   any `--isotopes`.
7. No query takes the server past its memory limit, since that would lose the batch. A client that keeps
   reading is never cut off for lack of memory, whatever the others ask for and however slowly they read.
8. At a shutdown, a subscriber that's closed normally has every revision, from its first on, that any
   client was ever told of, however the signal falls among the stations' requests.
9. A feature that's refused as `stopping` is in no group and no revision.
10. At every revision, every heavy peak that states nothing, even an apex, has a parent in its own
    group. That's a member with the same adduct, one step lower, whose intensity times the group's
    neutral mass in daltons is at least 500 times the heavy peak's.
11. At every revision, a feature with a stated adduct is read as exactly that adduct and step. So it
    joins only a group whose mass agrees with its stated reading.
12. Where no feature states an adduct, the field makes no difference to the groups or the revisions,
    and next to none to the time and memory.
13. A batch with no readers can take about 70% of the memory limit.

## Other rules
- A member's mass and time are compared with its apex's, and not with the other members'. So two
  members, even a heavy peak and its parent, may be up to twice the tolerance apart, and twice the
  window.
- The adduct table is fixed. It has positive ions of one molecule.
- Of two equally intense features, the one whose name sorts first is the stronger.
- Where adducts explain a feature equally well at one step, and no statement breaks the tie, the earlier
  row of the table wins. So a feature on its own that states no adduct is taken to be protonated.
- A stated heavy peak is no parent for another sighting of itself. So one that states nothing, and has
  no parent, is listed as another molecule.
- A repeat is the same feature only if it states the same adduct and step, or neither states one.
- `bad-adduct` is checked after the other fields, and before `name-taken`, `full` and `stopping`.
- A peak of intensity 0 meets the intensity rule with any parent, even one of intensity 0.
- A group may have the same adduct several times, as when several stations see one ion.
- `GROUP` lists the members after the apex in their order of arrival. So does a revision after its
  first ion, and so does `RANGE` for apexes of equal mass.
- A page never splits a revision, or groups of equal mass. Each page of a `RANGE` is of the revision
  that it names, so a group that changes between pages may be in both or in neither.
- `ERR full` goes by the memory in use, so a later feature, or the same one again, may be accepted.
- Every connection has the same share of memory, since a station or an idle client may begin to read.
  So each takes a little from the batch, about 120 features' worth.
- A page of `RANGE` that runs past 1,000 groups to finish a mass counts as a long reply, and may get
  `ERR too-large`.
- Stations have no quotas, so one may fill the batch for all. A group goes by its apex's name, so a
  new apex puts every member in the history again.
- `GROUP` is always one reply, and never comes in pages.
- A station has to read its replies. One that closes without doing so resets its own connection, and
  loses the features that the server hadn't yet read.
- A restart begins a new batch, whose revisions count from 1 again.
- A number may have a sign. An m/z, a mass or a time may also have an exponent, as in `1.5e3`.
- A blank line is an unknown command, so it closes the connection.
- A last line with no newline is ignored, since it may have been cut off.
- A client is disconnected after an hour of silence unless it has subscribed, and after a minute in
  the middle of a line or of not reading what it's sent.
- A subscriber that closes its sending side gets the revisions so far, and is then disconnected.
  If a shutdown has begun by then, it gets them through the batch's last. So does one that's being
  disconnected for a bad line or a timeout, and they may come after its `ERR`.
