#!/bin/sh
# Checks that README.md and the built header tell callers the same rules, in the same words. It runs
# in the package's folder.
set -eu

stet build --lib c cashup.stet -o dist/wording
header=dist/wording/cashup.h
status=0

# Takes a passage, and the files that have to have it. Line breaks and comment marks are ignored.
expect_in() {
  passage=$(printf %s "$1" | tr -s '\n ' ' ')
  shift
  for file; do
    if ! sed 's|^ *//||' "$file" | tr -s '\n ' ' ' | grep -qF -e "$passage"; then
      echo "$file doesn't say: $passage" >&2
      status=1
    fi
  done
}

# The clerk in tests/closed.tests follows this advice, so it can't change without being tried.
expect_in "- A till that will open again is passed with its usual days and its floor, whether or not
    it trades tomorrow. After a long closing, those are the last days on which it traded.
  - Only a till that's closed for good is passed as one day of zeros and no floor. That empties it,
    and takes it out of the reserve, the order and the gap." \
  README.md "$header" tests/closed.tests

# README.md gives this as proved, by the claim are_listed_by_trip.
expect_in "All the moves from one place to another are listed together. The way back is a separate
  trip." README.md "$header"

exit $status
