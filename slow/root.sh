#!/bin/sh
# Runs test/root.py with more stories and every kill, which takes over a minute. Run it as root in an
# empty folder, with the built program's path in PROGRAM.
exec "$(dirname "$0")/../test/root.py" all
