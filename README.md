# forecast
Publishes a weather model's hours as they complete. Readers get the newest run as far as it's unbroken, and older runs beyond that, with each hour's rain derived from its own run's totals. It runs on Linux.

## Try it
demo/model.py stands in for the model. Here the 06:00 run's second hour is late.

    stet build
    python3 demo/model.py data/inbox 2025010700 1 2 3 4 5 6 7 8 9 10 11 12
    python3 demo/model.py data/inbox 2025010706 3 1
    tmp/main publish --inbox data/inbox --store data/store --field wind

That prints:

    waiting for 2025010706/002/rain_total.npy
    published view 1
      2025010707 to 2025010707 from run 2025010706
      2025010708 to 2025010712 from run 2025010700

| Command | What it does |
|-|-|
| `publish --inbox FOLDER --store FOLDER --field NAME` | Publishes what's ready, prunes and exits. Repeat `--field` for each field that an hour needs |
| `watch`, with the same options | Does that whenever files arrive, and every 10 seconds. Stop it with any signal, at any time |
| `status --store FOLDER` | Describes the current view, and reports each link that's missing or foreign, and files that are missing or the wrong size |
| `rain --store FOLDER --from TIME --to TIME --out FILE` | Writes the current view's rain between two times, as a .npy grid |

`--keep N` retains the latest N views (5 by default). `--past HOURS` keeps past hours in the view, from 0 to 744 (0). `--clear` removes published hours from the inbox. `--rain-tolerance AMOUNT` is how far rounding may make a total fall (0.1). Leave it some room, since in float32 a fall from 1.1 to 1.0 is a little over 0.1. The exit code is 1 if a problem was reported, and 2 for a wrong command line. Waiting for a file isn't a problem.

## Past hours
A view has the times after its cutoff, which is its newest run's start less `--past`. The clock plays no part. Each time goes to the newest run that reaches it unbroken, so an overtaken run's late hours still improve the past, and a new store takes its past from the older runs in the inbox. A past time that no run reaches is left out, which isn't a problem. Otherwise a past hour is like any other.

**A view never begins earlier than the one before it.** So lowering `--past` takes effect at the next pass, and can't be undone: one pass without the option drops the whole past. Raising it, as on any store that was written without it, lengthens the past only as new runs arrive. Have the older runs in the inbox before a new store's first pass.

## Rain over a period
    tmp/main rain --store data/store --from 2025010706 --to 2025010712 --out data/sum.npy

That adds up the hourly rain for each time after `--from`, up to and including `--to`, and prints the view's number and the period's stretches. Each point is summed in order of time, in 64-bit floats, and rounded once to float32. Don't subtract two of a view's totals, which may be different runs'.

It exits with 1, and names the earliest time at fault, if an hour of the period isn't in the view, would be reported by `status`, has rain that isn't a finite grid, or has another shape than the first. It also refuses a sum that's too large for float32, and a FILE inside the store. FILE is replaced whole or left as it was. The command only reads the store, and retains its view as any reader may, so publishing and pruning can go on beside it. Summing 1,128 hours of 721x1440 took 26 MB, the same as two.

## What the model delivers
Each field is a file, `INBOX/RUN/LEAD/FIELD.npy`, and they may come in any order. RUN is the run's start in UTC, as YYYYMMDDHH, and LEAD counts hours from 001. Every hour needs the listed fields, and `rain_total`, the rain since the run began.

A file is a NumPy array of little-endian float32, with two dimensions, in C order. An hour passes if its files are complete, have the run's shape and only finite values, its total hasn't fallen, and its rain is finite. One that's refused stops its run there until it's delivered again. Write a file under another name, and then rename it. One that's written in place waits until it's closed, but only if it's on a local disk and the publisher runs as its owner or as root. So a model that writes as another user, or over NFS, must rename.

**A file may have at most 1 GiB.** A larger one isn't read. In the inbox it's bad, and in the store it's damaged, even if it's a manifest or the record. A stored copy has a header of 128 bytes, as NumPy writes, so a grid has to fit with that.

## Clearing the inbox
With `--clear`, each pass ends by clearing every hour that's whole in the current view, whichever pass published it. That removes the hour's total, and the fields that it was stored with, and prints `files cleared: N`. A run carries on from its cleared hours. A file that can't be removed is a problem, holds up nothing else, and is tried again at the next pass. Clearing 120 hours of four 721x1440 fields took 3 s. Without the option, the inbox is only read.

**A cleared hour that's later damaged can't be restored until it's delivered again,** since the store had the only copy. If it has lost its rain or its total, and the hour before it has been pruned, that hour's total is needed too. A run has to be delivered again from its first hour for a new store, so don't clear an inbox that a second store reads. It also has to be delivered again, from just after the last whole hour that the store has left of it, if its furthest stored hour loses its whole folder, or is damaged while the run has no hour in the view. Until then it only waits, which isn't a problem.

These are left for you to remove:
- **Hours that aren't in the current view.** Those that a newer run overtook, or that fell behind the cutoff, before they were cleared will never go. Those that are waiting or refused go if they're ever shown.
- **Other fields and other files.**
- **Files that differ from their stored copies,** such as a rerun's. Until a pass has reported it, they're the only sign of it, so wait until the rerun has ended, and then remove its whole folder. Until then each pass compares them again, which took 1 s for the run above.
- **Every folder.** Remove a run's, with all that's left in it, once the model has finished the run and nothing of it is waiting. Until then, and while the run has an hour in the view, the store keeps its furthest hour, to carry on from, so don't remove a folder just because it's empty.

Every run's furthest hour also stays while the inbox can't be reached, or has no run's folder at all. But once the model has put a run into an empty mount point, that passes for the inbox.

## If the model is rerun
A rerun for the same start is another run, and the publisher stops at it. The previous hour's stored total is compared with the one in the inbox whenever an hour's rain is derived. So is each delivered field that survives in a damaged hour, its total included, before anything of that hour is restored. If the shape or any value differs, nothing is taken for the hour, and a problem names that file and says "rerun". Published hours stay, other runs go on, and this one resumes once the two agree.

A file that's found to differ is noted in `STORE/reruns`, and still counts as differing after it has left the inbox, even after a restart. That ends when a pass finds it delivered with the stored values, or its stored copy is lost, damaged or pruned. Any other file that has gone from the inbox is no obstacle, and one that's unfinished or bad holds the hour up.

These limits remain:
- **A rerun goes unseen while the compared files are gone, equal or not yet replaced,** unless one of them was noted. Files are compared only for a new hour or a restore, so a rerun that no pass reported can be removed without a trace.
- Only the first file that's found to differ is noted, and not the rest of its rerun. So remove the rest before you deliver that file's original.
- A store that has lost `reruns` has forgotten them, and one from an earlier version has none. If a note can't be saved, as on a full disk, the problem says so, and the file has to stay in the inbox.

## What readers see

    STORE/current -> views/000001
    STORE/views/000001/2025010707 -> ../../runs/2025010706/001
    STORE/runs/2025010706/001/{wind.npy, rain_total.npy, rain.npy, manifest.json}

So `STORE/current/2025010707/rain.npy` is the rain in the hour up to 07:00. `current` may flip between two opens, so resolve it once to read several files. A shared `flock` on a view retains it, whatever `--keep` says:

    (cd data/store/current && flock --shared . cat 2025010707/manifest.json)

A view can expire just before it's locked, so a careful reader then checks that `views/NUMBER` is still there.

## After a crash
Just start it again. Every pass rebuilds the join from the stored hours, the links and `STORE/published.json`, which records the latest view's number and hours. If an hour of the latest view has a file that's missing or the wrong size, that file is copied in again from its own run, and the others stay as they are. A total that the model has changed meanwhile is refused if it doesn't agree with the totals and rain that are stored. An hour that has left the view isn't restored, but what it has lost holds up no restore if the inbox has the totals, unchanged. One that can't be read still does, since it might show a rerun.

While a run has any hour in the view, its furthest stored hour keeps its sound files, and is restored in the same way, even if a newer run has overtaken it. The run can carry on from an overtaken hour's total alone. One that can't be restored is a problem, which names it, only while it holds up a later hour that has begun to arrive and could be shown.

## If links are lost
Losing links, views or `current` changes nothing about which run has each time. The next pass publishes the latest view's links again, under a higher number than any before. A lost `current` alone needs no new view. An hour that can't be restored gets its link all the same, and is reported until it's restored or replaced. But if a crash left a view unrecorded, and that then loses its earliest links, the past is shortened to match.

**A store whose record is missing or damaged is rebuilt from its surviving files,** and protected from then on. That includes any that was written before there was a record. If it has lost links and their hours too, an older run may fill in, and a view's number may be used again. If it has lost its latest view, a raised `--past` may bring back times that had left, from whichever run still has them. `status` needs the record to see links that have gone from the start of a view's past, or from the end of a run's hours. So it misses them in such a store, or after a crash just before a flip, until the next pass.

A link in the latest view that the publisher didn't make is reported, and a correct new view is published without it. Pruning of hours waits while a retained view has a misnamed or malformed link, and a foreign `current` stops the pass.

## What's proved
The numbers are those of the rules in NOTES.md, and each entry says which part of its rule is proved. They share three limits:
- A proof covers what a pass does with the answers that it gets from the disk, and not what others change afterward.
- A stored hour counts as whole if its files have the sizes in its manifest. Their values may still be damaged.
- A run is known by its start. So a rerun that goes unseen, as described above, can still mix two runs in an hour or in its rain.

1. **The newest run leads.**
   - The view has every hour that the pass stored, and every whole stored hour that begins its run or follows one that's shown, unless a newer run has that time or it isn't after the cutoff. The cutoff is the newest run's start less `--past`, or where the last view began if that's later.
   - If an hour is shown, so is each earlier time of its run after the cutoff, from that run or a newer one. That isn't proved if the last view already had such a gap, or the past is being rebuilt from stored hours alone.
   - Unless something fails or an hour is held up, each run that has started is taken from the inbox as far as it could be shown, and a view that has changed, lost links or gained foreign ones is written with a link for each hour.
2. **An hour is whole, and from one run.**
   - An hour joins the view only if it was found whole in the store, or saving it has just reported success. That a successful save leaves it whole is only tested.
   - A new hour has every listed field, and a restored one has those that its manifest had. They're finite, have the total's shape, and were read from that hour's own folder in the inbox or the store.
   - A delivered file is used only if no writer was seen before or after it was read, and it hadn't visibly changed.
   - A restore keeps the values of each needed field that's found to survive. It goes ahead only if the inbox has the same values for that field, or has no file and none is noted.
   - Apart from the comparison for a rerun, a new hour fails its check only for a file that's missing, unfinished or bad, a total that falls, or a wrong shape.
3. **No hour goes back.**
   - A pass starts from the record, if it finds a sound one, whichever links are left. It also uses the links of the highest numbered view, if that's later or there's no record.
   - The new view gives none of those times to an older run. It drops one only when a run that starts at least `--past` hours after it is shown, or that later view's links begin after it. A dropped time stays out of the next view, whatever `--past` is then.
   - The new view gets a higher number than the record, `current` or any view has. Readers are only ever sent to that view, or else the latest, and only once it has been recorded.
   - No older run fills in for a stored hour that was found to be unreadable.
4. **Rain comes from one run.**
   - It's the hour's total less the same run's previous total, or the total itself in the first hour. A dip counts as zero.
   - The subtraction is refused exactly when the grid's shape has changed, or some point falls by more than the tolerance or gains an amount that isn't finite.
   - The rain is stored only if the previous total was the same in the store and the inbox, or the store had lost it, or it had left the inbox and wasn't noted. A file that's equal, or has gone and isn't noted, is never taken for a rerun.
5. **Retained views keep their files.** A view is removed only if it isn't current, no reader had locked it, and at least `--keep` later ones are in the store. A stored hour is pruned only after every link of every view has been read, and none leads to it.
6. **Writes come in a safe order.** An hour's manifest is never saved before its fields. A view gets its number only after its new hours and its links have been synced, and `current` is replaced by a rename, after the views have been synced. Pruning waits for a sync too.
7. **A sum counts each hour once.** `rain` reads the links of one view, which was found to be current, and then the rain of each time in the period, once and in order. Each hour was found whole, and all have one shape. Each point is their 64-bit sum, rounded once, and is finite. Nothing but such a sum is written.
8. **Only what readers were given is cleared.**
   - A file is cleared only if the current view had a link to its hour, that hour was found whole, and both the hour and `current` have been synced.
   - It's a field that the hour's manifest lists, and was read and found to have the stored values.
   - Clearing removes nothing else, apart from a `FIELD.npy.clearing` whose field has since been delivered again. A file that can't be cleared doesn't stop the others from being tried.
9. **Nothing is cleared unless clearing is on.** If it's on, every pass tries to clear, whatever else has failed. That a pass's other writes go to the store, and not the inbox, is only tested. `rain` does write to the inbox if its FILE is there.
10. **A noted rerun stays noted.** A pass tries to note each file that it finds to differ, for a new hour or a restore. It removes a note only after finding that file with the stored values, or no sound stored copy. That a note is found again, even after a crash, is only tested.
11. That a run keeps the hour that it carries on from is only tested.
12. **Rain is finite** in every hour that a pass stores or restores. An hour that an earlier version stored isn't checked again.

Every read of a file in the inbox or the store is also proved to have the limit of 1 GiB.

## What's only tested
- That hours, times and view numbers read back from their names, grids from .npy files, and the record from its file. The proofs rely on those, and on telling a whole stored hour by its manifest.
- That the order of writes really does survive a crash, and that a restart finishes the work. The tests try a kill, a power cut and a failing disk at each file operation of a pass, some with a reader holding a view.
- Finding damaged or unreadable hours, which restorations succeed, and refusing a total that doesn't agree with the stored rain.
- Seeing a rerun that arrives during a pass, or behind hours that the store has lost, or in a field that's no longer listed.
- That a file of over 1 GiB counts as bad or damaged, and takes no memory, and that the highest view number is reported.
- Keeping a run's furthest hour, telling that the inbox is away, and when that hour's damage is a problem.
- That a note is forgotten as soon as it should be.
- Telling that the record is damaged, when a pass may do without one that can't be read, and reporting foreign links.
- Finding the runs and hours in the inbox and the store, and that a finished file isn't kept waiting.
- That a removal touches only its own path, that a view stays locked until it has gone, and that pruning removes all that it may.
- Finding where the last view began, and that an overtaken run is checked no further than it could be shown.
- That `rain` gives a sum whenever it should, even during flips and pruning, and what it prints. So are its refusals of a lost or foreign link and of a FILE in the store, and that FILE is whole after a crash.
- That clearing finds and removes all that it should, and what it prints. So is that a run carries on from its cleared hours, and that a file which arrives during clearing isn't lost.
- That the options are read and passed on as given, including `--field`, `--rain-tolerance` and `--clear`.
- Refusing a folder that isn't a store, `status` and `watch`.

Two slow models check the whole program. One has files arriving in any order, a changing `--past` and sums. The other keeps no past, and adds bad files, redeliveries, withdrawn reruns, damage and crashes. Both are run with `--clear` too. Their values differ with the run, the hour and the point. The scripts in test/ run it on a real disk, beside live readers.

The .npy code follows the format's description, and hasn't been tried against NumPy itself.
