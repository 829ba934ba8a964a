#!/bin/sh
# Runs test/groups.py with more stories, which takes over a minute. Run it as root in an empty folder,
# with the built program's path in PROGRAM.
exec "$(dirname "$0")/../test/groups.py" 40
