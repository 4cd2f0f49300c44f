# Reviews

## 2027-01-08, of c5c63b7
Runs A and B start at 00 and 06 on 2025-01-07. A's totals rise by 1 an hour, B's by 10, and those of a rerun of A by 5. Unless it says otherwise, each case has a new store, grids have one point, and a pass is `publish --field wind`.

### Tried, and found right
- The ticket's seven cases on a real disk, the seventh with an immutable folder.
- 1,000 random histories against a separate model: two to five runs arriving out of order, changing `--past` and `--clear`, kills, lost links, views and records, and one damaged hour at a time. Every view, sum and leftover file agreed.
- Links, hard links and pipes in the inbox and as `rain`'s FILE, repeated fields, an inbox inside the store, one that's moved under `watch`, and files rewritten in place while they're cleared.
- 801 hourly runs with `--past 744` (under 2 s), and a year of emptied folders (0.1 s a pass).

### Bugs, worst first
1. **Removing a rerun's folder, as README.md said to, makes `watch` publish rain from two runs.**
   - Input: with wind, t2m and msl at 721x1440, publish and clear A's hours 1 to 3. Deliver the rerun's hours 1 to 120, and start `watch --clear`, which reports the rerun. The rerun has ended, so run `rm -r INBOX/2025010700`, which takes 0.4 s.
   - Right: the view still ends at 03, by SPEC.md and rule 4. The publisher had already seen the rerun.
   - Got: view 2, whose rain for 04 is 17, the rerun's 20 less the original's 3. No further problem is reported, and `status` exits 0. It happened in two of five tries, with 3 and with 40 original hours (a rain of 165), and depends on the order that `rm` takes.
   - To see it every time: deliver the rerun's hours 1 to 5, let a pass report it, remove just the folder `003`, and run another pass.
2. **A published hour isn't restored, and its run stops, though the inbox has every file.**
   - Input: without `--clear`, publish A's hours 1 to 10, and then B's 1 to 3. Delete the stored `rain_total.npy` of A's hours 9 and 10. Deliver A's hours 11 and 12.
   - Right: the pass restores the tenth hour and publishes to 12. README.md says that a file missing from the latest view is copied in again. NOTES.md lets the ninth hour hold it up only "until it's restored", and that hour's files are in the inbox, unchanged.
   - Got: pass after pass exits 1, with `runs/2025010700/009 has lost the total that the next hour needs`. Readers have no total for 10, `rain` refuses that hour, and 11 and 12 aren't published. It recovers once view 1 expires, as after two passes with `--keep 1`.
3. **A damaged cleared hour that's delivered again isn't restored, and its run stalls with no problem reported.**
   - Input: with `--clear --past 6 --keep 1`, publish A's hours 1 to 12, and then B's 1 to 6. Delete the stored `wind.npy` of A's hour 12. Deliver A's hours 11 and 12 as they were, and 13.
   - Right: 13 is published, with a rain of 1. The ticket says that a run carries on from its cleared hours, and README.md asks only for the damaged hour and the total before it. Its exception is for a run with no hour in the view, and A has six.
   - Got: the rest of the stored hour 12 is deleted, including its sound total. Each pass prints `waiting for 2025010700/007/rain_total.npy`, a file that the publisher cleared, and exits 0. So does `status`. Hours 7 to 10 have to be delivered again too.
4. **One oversized file ends `watch`, and stops every run.** It has to be larger than memory, as a write at a wrong offset could make it.
   - Input: deliver A's hours 1 and 2, and B's first. Run `truncate -s 1T` on B's wind.
   - Right: B's hour is refused and A is published, as happens at 1 MB. README.md says that a bad hour stops its own run.
   - Got: `publish` and `watch` exit 102 with `stopped: Memory`. They name no file, and publish nothing.

### Gaps for the owner to decide
README.md or NOTES.md gives or implies each of these but the last. All were seen.
- **A rerun whose hours come out of order is missed.** A's hours 1 to 3 are cleared, and the rerun's 1, 2 and 4 arrive. The pass publishes a rain of 17 for 04 and exits 0, though it leaves the files of hours 1 and 2 because they differ. Nothing is said when hour 3 arrives, either. A rerun's total that's left as `rain_total.npy.clearing` is missed too.
- **A restore can mix a rerun into an hour.** A's cleared second hour loses its wind, and the rerun's wind arrives before its total. The pass prints `restored`, and readers get the rerun's wind beside the original's rain.
- **Clearing removes the last good copy after damage that keeps a file's size.** With a stored `rain.npy` zeroed, `rain` refuses the hour, but `status` exits 0 and `--clear` removes its total. With a cleared total of 2 overwritten by a grid of 0, the next hour's rain is 3 and not 1, without a word.
- **An overtaken run is stranded if its emptied folder is away for one pass,** as when the inbox is an empty mount point, or empty folders are tidied. In the ticket's case 5, A then waits for its first hour, with exit 0, and 10 isn't published.
- **With `--clear`, one pass without `--past` dooms the only copy of the past.** With `--keep 1`, it's deleted at once.
- **Losing the record, the views and B's first stored hour sends 07 to 09 back to A.** The pass and `status` exit 0.
- **Odd totals give false rain.** A fill value of 9.97e36 is published as rain, and totals of 1, 0.95 and 1 sum to 1.05.
- **A store's `runs/` is accepted as a second store's inbox,** and `--clear` then deletes the files of the first store's current view.

## 2027-01-08, a second review, of 77e5d82
The code hasn't changed, so the four bugs above are still open. The runs and the passes are as above.

### Tried, and found right
- About 10,000 faults put into the built program by `strace`: a kill, EIO, EACCES or lasting ENOSPC, call by call, in a pass that restores, publishes, prunes and clears. Readers never got a wrong value, and the next pass finished the work. At worst a harmless `.manifest.json` stayed.
- Three `publish --clear --keep 1` loops racing over 300 hours, beside 6,500 calls each of `status` and of `rain` to one FILE.
- `watch` through 900 runs (6 MB), with a store or inbox that's a repointed link, a late inbox, a deleted store, a full log, a writer that never pauses, and signals.
- Odd names, some not UTF-8, in each folder of the inbox and the store. 3,000 mangled .npy files, versions 2 and 3, and a field that's written through a mapping.
- The edges of the options, leap days, the years 0 and 9999, and a run of 6,500 hours.

### Bugs, worst first
1. **If the inbox is reached through a link, and is away for one pass, `--clear` deletes the hour that a run needs to carry on.**
   - Input: the ticket's case 5, with `--inbox in`, where `in` is a link to `real`. With `--clear --keep 1`, publish A's hours 1 to 8, and then B's 1 to 3. Rename `real`, run a pass, and rename it back. Deliver A's hours 9 and 10.
   - Right: view 3 has 10 from A, as it does if `in` is a plain folder that's renamed. NOTES.md says that each run's furthest hour stays "while the whole inbox is missing".
   - Got: the pass reports `in: no such file or folder`, and deletes A's eighth hour, which has no other copy. Later passes print `waiting for 2025010700/001/rain_total.npy` and exit 0, as does `status`, and 10 isn't published. `watch` does the same.
2. **A run that has lost its totals makes a pass take a minute and a half and 2 GB, and new runs wait for it.**
   - Input: with wind, t2m and msl at 721x1440, and without `--clear`, publish A's hours 1 to 120. Delete `STORE/runs/2025010700/*/rain_total.npy` and `INBOX/2025010700/001`. Deliver B's first hour.
   - Right: the damage is reported, and B is published, in seconds. With that inbox folder left in place, the pass restores all 120 hours in 7 s and 68 MB.
   - Got: 91 s and 1.9 GB, to restore nothing. With 30 hours it takes 6 s and 0.5 GB, and with 60, 21 s and 1 GB. At those two sizes a second pass was tried, and took nearly as long.
3. **An unchanged total isn't restored after `--rain-tolerance` has been raised for one pass.**
   - Input: A's totals are 1, 0.5 and 3, so the second is refused. Let it through with one pass of `--rain-tolerance 1`, and go back to the default. Delete the stored `rain_total.npy` of the first hour.
   - Right: it's restored. That hour passes under either tolerance, and README.md refuses only a total "that the model has changed meanwhile".
   - Got: exit 1, saying that the file `doesn't agree with the totals and rain that are stored`, though they were derived from it. `rain` refuses the hour. Raising the tolerance again restores it, but nothing suggests that.

### Gaps for the owner to decide
All were seen.
- **A writer that's killed has its unfinished field published for good.** The model gives A's first wind its full size and maps it, and the pass rightly waits. The model is killed, and the next pass publishes a wind of 0 and clears it. The right wind is then delivered, and is ignored. Every pass and `status` exit 0. README.md requires renaming only of another user, or over NFS.
- **Removing overtaken hours, as README.md invites, can cost a run its tail.** With `--clear`, A's hours 1 to 6 and B's 1 to 3 are published. A's 7 to 9 arrive, and their files are removed by hand, since they "will never go". When 10 to 12 arrive, A waits for its seventh hour, with exit 0. README.md says to wait for the run's end only of its folders.
- **Two neighboring hours that are lost whole let a known rerun in.** A's hours 1 to 5 are published, the rerun's 1 to 6 are reported, and the stored `001` and `002` are deleted. The pass that reports the rerun again also prints `restored` for its first hour, so 01 has a rain of 5 and not 1. With the originals back in the inbox, that stays, and the second hour is refused because the original is now taken for the rerun.
- **Correcting a wrong hour that was accepted doesn't free its run.** With totals of 1, 500 and 3, the second is published and the third is blamed. Delivering the right 2 is called a rerun. So is correcting a first hour whose grid was transposed. Deleting the stored hour freed the first of these, but README.md doesn't say so.
- **One file that can't be deleted stops the pruning of all later hours.** With an immutable file in A's first stored hour, ten more runs left 66 stored hours, of which 6 were in a view. One in an expired view keeps every later view too. The pass names the folder and exits 1, but the store grows until someone acts.
- **A manifest's run isn't checked.** A's ninth stored hour is copied over B's cleared third, as in a mistaken repair by hand. B's fourth then gets a rain of 31, its 40 less A's 9. The pass and `status` exit 0, though that manifest names A.
- **A stray file or lock can stop every run.** An empty file `views/20250107` or `runs/2025010700/120` does, and the pass names it. A reader's `flock --shared` on the store, in place of a view, does too, and is reported as `another publisher`.
