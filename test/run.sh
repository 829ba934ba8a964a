#!/bin/sh
# Takes the built program, $PROGRAM, through a change on a real disk. It runs in an empty folder.
set -eu

# Runs switchset on net/, saves what it prints in the file out, and checks its exit code.
expect_exit() {
  expected_code=$1
  shift
  code=0
  "$PROGRAM" net "$@" > out 2>&1 || code=$?
  if [ "$code" != "$expected_code" ]; then
    echo "$*: expected exit code $expected_code, but got $code: $(cat out)"
    exit 1
  fi
}

expect_mode() {
  [ -n "$(find "$1" -prune -perm "$2")" ] || { echo "expected mode $2: $(ls -ld "$1")"; exit 1; }
}

expect_text() {
  grep -qF -- "$2" "$1" || { echo "expected '$2' in $1, but got: $(cat "$1")"; exit 1; }
}

mkdir -p net/aps next/aps
echo 'core 1' > net/core.conf
echo 'gate 1' > net/aps/gate.conf
echo 'core 2' > next/core.conf
echo 'gate 2' > next/aps/gate.conf
echo 'bar 2' > next/aps/bar.conf
chmod 600 next/aps/bar.conf

expect_exit 0 prepare next
expect_text out 'replace core.conf'
expect_text net/core.conf 'core 1'
expect_mode net/.switchset 700

echo 'edit' > net/aps/gate.conf
expect_exit 1 commit
expect_text out 'edited aps/gate.conf'
echo 'gate 1' > net/aps/gate.conf

# A replaced file keeps the mode that it has at the commit, and an added one brings its own.
chmod 440 net/core.conf
expect_exit 0 commit
diff -r -x .switchset net next
expect_mode net/core.conf 440
expect_mode net/aps/bar.conf 600

fresh_venue() {
  rm -rf net next
  mkdir -p net/aps next/aps
  echo old | tee net/aps/gate.conf > net/core.conf
  echo new | tee next/aps/gate.conf > next/core.conf
}

# Another hard link keeps the old bytes, and a write through it is an edit of the displaced file.
fresh_venue
ln net/core.conf keep
expect_exit 0 prepare next
expect_exit 0 commit
expect_text keep old
expect_text net/core.conf new
echo edit > keep
expect_exit 1 recover
expect_text out '  edited core.conf (see .switchset/swaps/1/core.conf)'
expect_text net/core.conf new

# A commit whose report is lost says so, and has still been made.
fresh_venue
expect_exit 0 prepare next
code=0
"$PROGRAM" net commit > /dev/full 2> out || code=$?
[ "$code" = 3 ] && head -n 1 out | grep -q '^switchset: the report was lost' ||
  { echo "expected a lost report, but got $code: $(cat out)"; exit 1; }
expect_exit 0 recover
expect_text out 'change 1: the new set is in place'
