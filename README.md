# forecast
Publishes a weather model's hours as they complete. Readers get the newest run as far as it's unbroken, and older runs beyond that, with each hour's rain derived from its own run's totals. It runs on Linux.

## Try it
demo/model.py stands in for the model. Here the 06:00 run's second hour is late.

    stet build
    python3 demo/model.py data/inbox 2025010700 1 2 3 4 5 6 7 8 9 10 11 12
    python3 demo/model.py data/inbox 2025010706 3 1
    tmp/main publish --inbox data/inbox --store data/store --field wind

That prints:

    waiting for 2025010706/002/rain_total.npy
    published view 1
      2025010707 to 2025010707 from run 2025010706
      2025010708 to 2025010712 from run 2025010700

| Command | What it does |
|-|-|
| `publish --inbox FOLDER --store FOLDER --field NAME` | Publishes what's ready, prunes and exits. Repeat `--field` for each field that an hour needs |
| `watch`, with the same options | Does that whenever files arrive, and every 10 seconds. Stop it with any signal, at any time |
| `status --store FOLDER` | Describes the current view. It reports gaps, links that lead to the wrong time, and files that are missing or the wrong size. It can't tell that links have gone from a view's end, but the next pass puts them back |

`--keep N` retains the latest N views (5 by default). `--rain-tolerance AMOUNT` is how far rounding may make a total fall (0.1). The exit code is 1 if a problem was reported, and 2 for a wrong command line. Waiting for a file isn't a problem.

## What the model delivers
Each field is a file, `INBOX/RUN/LEAD/FIELD.npy`, and they may come in any order. RUN is the run's start in UTC, as YYYYMMDDHH, and LEAD counts hours from 001. Every hour needs the listed fields, and `rain_total`, the rain since the run began.

A file is a NumPy array of little-endian float32, with two dimensions, in C order. An hour passes if its files are complete, have the run's shape and only finite values, and its total hasn't fallen. One that's refused stops its run there until it's delivered again. It's safest to write a file under another name and then rename it.

## What readers see

    STORE/current -> views/000001
    STORE/views/000001/2025010707 -> ../../runs/2025010706/001
    STORE/runs/2025010706/001/{wind.npy, rain_total.npy, rain.npy, manifest.json}

So `STORE/current/2025010707/rain.npy` is the rain in the hour up to 07:00. `current` may flip between two opens, so resolve it once to read several files. A shared `flock` on a view retains it, whatever `--keep` says:

    (cd data/store/current && flock --shared . cat 2025010707/manifest.json)

A view can expire just before it's locked, so a careful reader then checks that `views/NUMBER` is still there.

## After a crash
Just start it again. The stored hours and the links are its only state, and every pass rebuilds the join from them. A published hour with a file that's missing or the wrong size is copied in again from its own run.

## What's proved
- The join gives each time to the newest run that's offered for it. It never gives one to an older run than the last view did, and drops a time only when a run that starts at or after it is shown. That's the view that's passed on to be written.
- An hour that a pass finds in the store, but not in the last view, is accepted only if it begins its run, follows an accepted hour of its run, or a newer run reaches up to it.
- A checked hour has every required field, all read from that hour's own folder.
- Rain is a total less the one labeled with the same run's previous hour, or the total itself in the first hour. A dip counts as zero, so rain is never negative.
- A stored hour is pruned only after every view in the store has been read, and none was found to link to it.

## What's only tested
Turning hours into names, files and links and back is only tested, and the proofs above rely on it. So are the checks on a file's contents, taking deliveries in order and as far as they go, which views are retained, the flip, recovery and watching. The tests compare the program with a slow model, and try a kill, a power cut and a failing disk at each file operation of a pass. The scripts in test/ run it on a real disk, beside live readers.

The .npy code follows the format's description, and hasn't been tried against NumPy itself.
