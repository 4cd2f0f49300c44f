#!/bin/sh
# Publishes with the built program, $PROGRAM, on a real disk. It runs in an empty folder.
set -eu

demo="$(dirname "$0")/../demo"
model() { python3 "$demo/model.py" in "$@"; }
publish() { "$PROGRAM" publish --inbox in --store store -f wind "$@"; }

model 2025010700 1 2 3 4 5 6 7 8 9
publish
model 2025010706 3 1
publish
test "$(ls store/current | tr '\n' ' ')" = '2025010707 2025010708 2025010709 '
cmp store/current/2025010707/wind.npy in/2025010706/001/wind.npy
cmp store/current/2025010709/wind.npy in/2025010700/009/wind.npy

# The first hour past the join has the older run's own rain for that hour.
PYTHONPATH="$demo" python3 -B - > expected.npy <<'END'
import model, sys
sys.stdout.buffer.write(model.npy(model.rain("2025010700", 8)))
END
cmp store/current/2025010708/rain.npy expected.npy

# A pipe in a field's place is refused, and doesn't hang the publisher.
mkdir in/2025010706/002
mkfifo in/2025010706/002/rain_total.npy
if publish 2> err; then echo "a pipe was accepted"; exit 1; fi
grep -q "002/rain_total.npy can't be read" err

# The links are relative, so the store can be moved or mounted elsewhere.
mv store moved
cmp moved/current/2025010707/wind.npy in/2025010706/001/wind.npy
