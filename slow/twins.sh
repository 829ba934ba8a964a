#!/bin/sh
# Runs test/twins.py with more interrupted commits, which takes over a minute. Run it as root in an
# empty folder, with the built program's path in PROGRAM.
exec "$(dirname "$0")/../test/twins.py" 6
