# Notes

## Open questions
SPEC.md is a brief, so these were decided without the owner.
- **What does the model deliver?** One NumPy `.npy` grid for each field of each hour. GRIB or NetCDF has to be converted first.
- **Does a run start at hour 0 or hour 1?** At hour 1, with rain totals counted from zero at the run's start. Hour 0 has no rain of its own, so it's never published.
- **Do past hours stay in the view?** No. A view begins at the first hour of its newest run.
- **May a field have gaps?** No. NaN is taken for a model that blew up, so a masked field needs a fill value.
- **Who empties the inbox?** Whoever fills it. The publisher only reads there, and prunes only its own copies.
- **Is a model that's rerun for the same start a new run?** No. A run is known only by its start, so a rerun's later hours carry on from the hours and the rain total already accepted, and a field that's lost may be restored from the rerun.
- **Should a view list its own hours?** It doesn't, since the links are its only record. So `status` can't tell a view that has lost its last links from one that's waiting for them.

## Rules that must always hold
1. I get the new run as far as it's unbroken, and older runs beyond that.
2. Every hour that I see has all its fields, checked, and all from one run.
3. An hour never goes back to an older run.
4. An hour's rain is never the difference between totals of different runs.
5. No file of a retained view is ever pruned.
6. I see a whole view, the old one or the new one, even after a crash or a power cut, and a restart finishes the work.

## Other rules
- A run that starts later than the machine's clock is held back, and reported, until that time.
- Once an hour is accepted, delivering it again changes nothing, and nor does a change of `--field`, unless it has lost files. Then the inbox gives the lost ones, and those that survive stay as they are. Lost rain needs the hour's total to be in the inbox.
- A delivered total is refused if it would be stored beside totals or rain that it doesn't agree with, in its own hour or the next. An hour that has lost its total, but not its rain, holds up the next one until it's restored.
- If nothing that's stored could show that a total has changed, as when the run's last hour is lost whole, the inbox is believed.
- Other names in the inbox are ignored, as are fields that weren't listed. Links in the inbox aren't followed.
- A file that's open for writing waits. Linux only tells that to the file's owner or root, on a local disk.
- Runs may have different grids, so the shape can change at a join.
- A run isn't taken up, or checked, while a newer one reaches as far as it has begun to arrive.
- An older run's late hours still lengthen the tail. So each run's furthest hour stays stored while the run's folder is in the inbox.
- A published hour that's damaged and can't be restored keeps its link, and is reported, until its own run or a newer one replaces it. Damage that keeps a file's size isn't noticed.
- An hour that has gone from both the view and the store is copied in again. If it can't be, and a later hour of its run is shown, that's reported.
- Rule 3 rests on the latest view or its stored hours surviving. If someone deletes from both, and the inbox can't give those hours again, an older run may fill in, since nothing says what was published.
- A power cut during a flip may leave readers on the previous view until the restart.
- If `current`, or an hour in a view, isn't a link that the publisher made, that's reported, and no hour is pruned while it's there. Nothing is published either, unless it's in an older view.
- Only one publisher may use a store at a time, and the inbox and the store can't be inside one another.
