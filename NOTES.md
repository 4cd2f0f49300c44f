# Notes

## Open questions
None.

## Rules that must always hold
1. I get the new run as far as it's unbroken, and older runs beyond that. A past time too goes to the newest run that reaches it unbroken.
2. Every hour that I see has all its fields, checked, and all from one run.
3. An hour never goes back to an older run, whichever links, views and stored hours are lost, and however `--past` changes.
4. An hour's rain is never the difference between totals of different runs. A rerun is another run, and nothing is taken for an hour whose comparison shows one.
5. No file of a retained view is ever pruned.
6. I see a whole view, the old one or the new one, even after a crash or a power cut, and a restart finishes the work. Neither alone leaves me an hour that isn't whole.
7. A sum of rain counts each hour of its period exactly once, all from one view, or I get no sum.
8. An hour is cleared from the inbox only after readers have been given it whole.
9. Without `--clear`, nothing in the inbox is changed.
10. Removing a reported rerun's file from the inbox never lets in an hour that it held up.
11. With `--clear`, a pass that finds the inbox away never costs a run the hour that it carries on from.
12. Every hour's rain is finite when it's published.

They hold for past hours too.

## Other rules

### Deliveries
- A stored copy has a header of 128 bytes, and has to fit in 1 GiB with that. A larger file isn't read. In the inbox it's bad, and in the store it's damaged, even if it's a manifest or the record.
- A masked field needs a finite fill value, but `rain_total` can't have one: -9999 is refused, and 9.97e36 gives that much rain in the first hour and none after.
- A total's recovery from a dip counts as rain. Totals of 1, 0.95 and 1 give 0.05 in the third hour, so the hours can add up to more than the total.
- Other names in the inbox are ignored, including hour 0, other spellings of a lead, and fields that weren't listed. Links in the inbox aren't followed.
- Runs may have different grids, so the shape can change at a join.
- A run that starts later than the machine's clock is held back, and reported, until that time.
- A run is taken up, and checked, only as far as the last hour that has a folder in the inbox, is after the cutoff, and isn't reached by a newer run.
- A change of `--field` applies to new hours, and to any that has lost its manifest.

### Views and the record
- An older run gives no tail from beyond a gap, even one that's past. If run 00 lacks only its third hour, and run 06 has two, the view ends at 08:00.
- A late run doesn't fill in times before the view's first hour, even if they're after the cutoff. A gap that has an earlier hour before it is filled.
- A view that isn't in the record begins at its first surviving link, or its newest run's first hour if that's earlier. Past hours whose links were lost before that point stay out, since a lowered `--past` would look the same.
- If the record and every view are lost, an overtaken run's stored hours are shown even beyond a missing one, which is copied in again or reported. After `--past` has been raised, that may be an hour that was only pruned.
- In a store with no record, an hour that has gone from both the view and the store is copied in again. If it can't be, and a later hour of its run is shown, that's reported.
- A view that has lost links is published again under a higher number, but a lost `current` alone needs no new view.
- A record that's missing or damaged is written again without a word. One that can't be read is reported, except by `rain`, which goes by the links alone. It's replaced if `current` leads to the last view and that has no gap, and otherwise stops the pass until it can be read or is deleted.
- Readers stay on the previous view while the record can't be saved, and may do so after a power cut during a flip, until the restart.
- A link in a view is foreign if its name or target isn't of the publisher's form, and so is anything else with a time's name. Other files there are ignored. Each pass reports it, and prunes no hour, until it's removed or its view expires. A link of the right form that the record lacks is foreign only while its view is the latest. After that, pruning goes on, and keeps the hour that it leads to.
- No view can follow one that's numbered 9223372036854775807. A pass that needs to add one reports it, until that number has gone from views/, `current` and the record.

### Restoring an hour
- Once an hour is accepted, delivering it again changes nothing, unless it has files that are lost or the wrong size. Then the inbox gives those, provided that it agrees with the ones that survive. Even a lost manifest waits for that.
- Lost rain isn't derived again from the stored totals alone. It stays lost, and is reported, unless the hour's total is in the inbox.
- A published hour that can't be restored keeps its link. An hour that has left the view isn't restored, unless it's its run's furthest.
- A wrong header in a run's last stored total holds up the run until that file is deleted.
- A stored hour that can't be read is reported, and kept until it can be read or someone removes it. Publishing goes on, unless the view has no link to it and no newer run has reached its time. A run's folder in the store that can't be listed stops the pass.
- A refused restore doesn't stop the run's new hours, so long as their own comparisons pass.
- A stored hour that has no manifest, and isn't in the view, is taken for what a crash left, and is replaced. But if it's its run's furthest, and a newer run has its time, it counts as damaged, so a changed delivery is taken for a rerun.
- A delivered total is refused if it would be stored beside totals or rain that it doesn't agree with, in its own hour or the next. If nothing that's stored could show a change, as when the run's only hour is lost whole, the inbox is believed.
- If the store has lost the total before an hour, the inbox's stands in, on two conditions:
  - Its own hour's comparison shows no rerun. That goes back to the nearest stored total, but stops at one that the inbox lacks too, unless a rerun is noted there or earlier.
  - If its own hour still has its rain, that hour is restored first, unless it has left the view and the next is itself being restored. Then the stand-in has to agree with the rain of the hours that have left. A total that's needed to check such an hour's rain, before or just after the restored one, is waited for only if the restored hour has lost its own rain.
- Each run's furthest hour stays stored while the run has an hour in the view or a folder in the inbox, or with `--clear`, while the inbox is away.
  - While it's damaged, so do the run's stored hours back to the nearest whole one.
  - While its run has an hour in the view, it's restored like a published hour. If that fails, and it's overtaken, its total alone is enough to carry on from.
  - If it isn't shown, its damage is a problem only while it holds up a later hour that has begun to arrive and could be shown.

### Reruns
- Files are compared only for a new hour or a restore. Those are the previous hour's total, whenever rain is derived, and each delivered field that survives in a damaged hour. One that's unfinished, bad or unreadable holds the hour up, and one that has left the inbox doesn't, unless it's noted.
- A note ends when its file is delivered with the stored values, or its stored copy is lost, damaged or pruned.

### Clearing
- An hour's total and the fields that it was stored with are cleared, whichever pass published it, and the pass prints `files cleared: N`. A file that can't be removed is a problem, holds up no other, and is tried again at the next pass.
- A file isn't cleared while it's open for writing, or differs from its stored copy. It stays without a word, and its hour's other files are cleared. One that can't be compared, since it's unreadable, a link or a folder, stays and is a problem.
- A pass that couldn't publish or prune still clears the view that readers have. A lost or foreign link gives no hour to clear.
- A file is renamed to `FIELD.npy.clearing` just before it's removed, and is put back if the model has just replaced it. One that a crash leaves with that name counts as gone, until the next pass that clears its hour removes it or puts it back.

### Commands
- Only one publisher may use a store at a time, and the inbox and the store can't be inside one another.
- A folder that has hours in runs/, but no views/, `current`, record or manifest, is refused as a store, since pruning would delete them.
- `rain` replaces FILE whole, or if it's a link, the file that it leads to. That can't be inside the store, but may be in the inbox. FILE's folder has to exist.
- `rain` refuses an hour that `status` would report or whose rain isn't a finite grid, and a sum that's too large for float32. It retains its view as any reader may, and a pass doesn't wait for it.
- `watch` uses whatever is at the store's path at each pass, and makes a new store if nothing is. So stop it before moving the store.
