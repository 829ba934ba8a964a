#!/bin/sh
# Runs test/prune.py on a season of fifty shows, which fills 1.2 GB.
exec python3 "$(dirname "$0")/../test/prune.py" 50
