#!/bin/sh
# Runs watch.py with a publisher that clears the inbox while the model fills it.
exec python3 "$(dirname "$0")/watch.py" --clear
