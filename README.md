# forecast
A weather model delivers a file for each field of each forecast hour, slowly and out of order. This Linux program checks each hour and publishes it as soon as it can, so forecasters needn't wait for the model's run to end. They get the newest run as far as it's unbroken, and older runs beyond that. Each hour also gets its rain, derived from its own run's running totals.

## Try it
Run this from the project's top folder. demo/model.py stands in for the model. It delivers twelve hours of the 00:00 run, and then the third and first hours of the 06:00 run.

    stet build
    python3 demo/model.py data/inbox 2025010700 1 2 3 4 5 6 7 8 9 10 11 12
    python3 demo/model.py data/inbox 2025010706 3 1
    tmp/main publish --inbox data/inbox --store data/store --field wind

The new run's second hour is late, so the older run takes over from 08:00:

    waiting for 2025010706/002/rain_total.npy
    published view 1
      2025010707 to 2025010707 from run 2025010706
      2025010708 to 2025010712 from run 2025010700

The rain in the hour up to 07:00 is now in `data/store/current/2025010707/rain.npy`.

## What the model delivers
The model fills a folder called the **inbox**, in any order, with files named `RUN/LEAD/FIELD.npy`. RUN is the run's start in UTC, as YYYYMMDDHH, and LEAD counts hours from 001. Every hour needs each field that you list, and `rain_total`, the rain since the run began.

Each file is a NumPy array of little-endian float32, with two dimensions, in C order, and has at most 1 GiB. An hour is refused if a value or its rain isn't finite, a grid hasn't the run's shape, or its total has fallen. Its run then stops there until the hour is delivered again.

**Write each file under another name, and then rename it.** A file that's written in place waits until it's closed, but only on a local disk, and if the publisher runs as its owner or as root. Even then, a writer that's killed while filling a full-sized file has its zeros published.

## What readers see
The publisher copies each checked hour into its own folder, the **store**. It then makes a **view**, a numbered folder with one link for each time, and points `current` at it.

    STORE/current -> views/000001
    STORE/views/000001/2025010707 -> ../../runs/2025010706/001
    STORE/runs/2025010706/001/{wind.npy, rain_total.npy, rain.npy, manifest.json}

The manifest lists the hour's files and their sizes. An hour is **overtaken** once a newer run has its time. Old views are **pruned**, or deleted, along with the hours that are no longer needed.

`current` may change between two opens, so resolve it once to read several files. A shared `flock` keeps a view from being pruned:

    (cd data/store/current && flock --shared . cat 2025010707/manifest.json)

A view can go just before it's locked, so a careful reader then checks that `views/NUMBER` is still there.

## Everyday use
| Command | What it does |
|-|-|
| `publish --inbox FOLDER --store FOLDER --field NAME` | It makes one **pass**, which publishes what's ready and prunes. Repeat `--field` for each field. |
| `watch`, with the same options | It makes a pass whenever files arrive, and every 10 seconds. You can kill it at any time. |
| `status --store FOLDER` | It describes the current view, and reports lost or wrong links and files. |
| `rain --store FOLDER --from TIME --to TIME --out FILE` | It adds up the current view's rain, and writes a .npy grid. |

| Option of a pass | Default | What it does |
|-|-|-|
| `--keep N` | 5 | It retains the latest N views. |
| `--past HOURS` | 0 | It shows up to 744 hours from before the newest run's start. |
| `--clear` | off | It removes published hours' files from the inbox, which is otherwise only read. |
| `--rain-tolerance AMOUNT` | 0.1 | It lets rounding make a total fall that far. Leave some room, since in float32 a fall from 1.1 to 1.0 is over 0.1. |

The exit code is 1 if a problem was reported, and 2 for a wrong command line. Waiting for a file isn't a problem.

### Rain over a period
    tmp/main rain --store data/store --from 2025010706 --to 2025010712 --out data/sum.npy

That sums the hours after `--from`, up to and including `--to`. If one is missing, is damaged or has another shape, it names the earliest such time, and leaves FILE as it was. Don't subtract two of a view's totals yourself, since they may be from different runs.

### Past hours
A view has the times after its **cutoff**, which is its newest run's start less `--past`, whatever the clock says. Each goes to the newest run that reaches it unbroken, or is left out if none does.

**A view never begins earlier than the one before it.** So one pass without `--past` drops the whole past for good, and raising it lengthens the past only as new runs arrive. Put the older runs in the inbox before a new store's first pass.

### Clearing the inbox
With `--clear`, each pass removes the delivered fields of every hour that's whole in the current view. The store then has the only copy, so don't clear an inbox that a second store reads.

Folders, unlisted fields, changed files and hours that aren't in the view are left for you. **Remove a run's folder only once the model has finished that run, and nothing of it is waiting.** Removing overtaken hours' files sooner can cost the run its later hours, since it waits until those files are delivered again. An empty folder is needed too, as it makes the store keep the run's furthest hour, to carry on from.

## When something goes wrong
**After a crash, just start it again.** Every pass works from the surviving files. One of those is the **record**, `STORE/published.json`, which lists the latest view's hours. So lost links or views are published again, with each time from the same run.

**A published hour that has lost a file is restored** from the inbox. If that can't be done, it's reported until it's delivered again or overtaken. Lost rain or a lost total may need the previous hour's total too.

**A run stops at a rerun,** which is the model's second try at the same start. The publisher tells one by a delivered file that differs from its stored copy. It reports that file, and notes it in `STORE/reruns`, so that removing it lets nothing in. Other runs go on. To resume this one, remove the whole rerun, and only then deliver the original file, since just the first difference is noted.

**A link that the publisher didn't make is reported,** and left out of a new view. Remove it, since it can hold up pruning. If it's `current`, it stops the pass.

## Limits
- A rerun goes unseen while the compared files are gone, equal or not yet replaced, unless one was noted. Notes are forgotten if `reruns` is lost. If a problem says that a note couldn't be saved, leave that file in the inbox.
- Correcting a total that was accepted is taken for a rerun. Delete that hour's folder under `STORE/runs`, and any later ones of its run, to let the correction in.
- Restoring a total beside a fall that was let through needs the raised `--rain-tolerance` again, for one pass.
- A cleared run only waits, with no problem reported, if its furthest stored hour loses its whole folder, or is damaged while the run isn't in the view. Deliver it again from just after its last whole stored hour.
- With `--clear`, furthest hours are kept while the inbox is unreachable or has no run's folder. An empty mount point passes for the inbox once a run is put there, so mount it before the model starts.
- If the record is lost along with links and their hours, an older run may fill in, and a view's number may be used again. If it's lost with the latest view, a raised `--past` may bring back times that had left. Until a pass has recorded the current view, `status` misses links that have gone from the start of the past or the end of a run's hours.
- A stored file that can't be deleted stops later pruning. A stray file with a view's or an hour's name, or a lock on the store itself, can stop every run. Each is reported. Make the file deletable, remove the stray one, or have the reader lock a view instead.
- A run of 120 hours at 721x1440 that had lost its stored totals, and couldn't be restored, made a pass take 76 s and 1.9 GB. It now takes about 45 MB, but as long. Deliver what the first problem asks for, and one pass restores the run.
- The store's files are trusted. Damage that keeps a file's size goes unnoticed, and so does copying one hour over another. So delete a doubtful hour, and let a pass restore it from the inbox. `STORE/runs` must never be another store's inbox.

## What's proved
The compiler proves these for every input. They're numbered as the rules in NOTES.md, and `stet prove --list-claims` gives their exact terms. They cover what a pass does with the disk's answers, and not what others change afterward. An hour counts as whole if its files have the sizes in its manifest. A run is known by its start, so an unseen rerun can still mix two.

1. **The newest run leads.** The view has every hour that the pass stored, and every whole stored hour that begins its run or follows one that's shown, unless it's overtaken or isn't after the cutoff. No run is shown beyond a gap, unless the last view had one, or the past is being rebuilt from stored hours alone. Unless something fails or is held up, each run that has started is taken as far as it could be shown.
2. **An hour is whole, and from one run.** It joins the view only if it was found whole, or saving it has just succeeded. It's saved with every delivered field that it needs, finite, in one shape and from its own folders. A restore keeps the needed fields that are found to survive.
3. **No hour goes back.** A pass starts from the record, and adds the latest view's links if that's newer or there's no sound record. None of those times goes to an older run, or is dropped while it's after the cutoff and that view's beginning. A new view has a higher number than any in the store, and is recorded before readers get it.
4. **Rain comes from one run.** It's the hour's total less the same run's previous total, if there is one, and a dip counts as zero. It isn't stored if the inbox and the store were found to differ on that previous total.
5. **Retained views keep their files.** A view is removed only if it isn't current or locked, and at least `--keep` later ones exist. An hour is pruned only if no view links to it.
6. **Writes come in a safe order.** A manifest is saved after its fields, a view is numbered after its new hours and links are synced, and `current` is replaced by a rename after that. Pruning waits for a sync too.
7. **A sum counts each hour once.** Its hours are whole, from one view, and added in order as 64-bit floats. The result is rounded once, and is finite.
8. **Only what readers were given is cleared.** The file has the stored values, and its hour is whole, synced and in the current view. Clearing removes nothing else, except a half-cleared file that the model has since replaced.
9. **Nothing is cleared without `--clear`.** With it, every pass tries to clear, whatever else has failed.
10. **A noted rerun stays noted.** A pass tries to note each file that it takes for a rerun's. It removes a note only on finding that file with the stored values, or no sound stored copy.
11. That a run keeps the hour that it carries on from is only tested.
12. **Rain is finite** in every hour that a pass stores or restores. Hours that an earlier version stored aren't checked again.

No read of the inbox or the store takes in more than 1 GiB, which is also proved.

## What's only tested
- Names, grids and the record read back as they were written, and a saved hour is whole. The proofs rely on this.
- The store and its notes survive a crash, and a restart finishes the work. The tests try a kill, a power cut and a failing disk at each file operation.
- A pass finds the runs, the hours, the last view's beginning, and any damage or stray link. It restores what it can, and refuses a total that doesn't agree with the stored rain.
- A rerun is seen even if it arrives during a pass or behind lost hours, and its note is forgotten in time.
- Pruning and clearing remove all that they should, and a run carries on afterward. A pass's other writes go only to the store.
- `rain` gives a sum whenever it should, even during a pass, and FILE is whole after a crash.
- The options, the messages, `status` and `watch` work as described.

Two slow models check the whole program, among late files, bad files, damage and crashes. The scripts in test/ run it on a real disk, beside live readers. The .npy code hasn't been tried against NumPy itself. To check everything, run `stet prove --thorough`, and then `stet test --thorough --scripts`.
