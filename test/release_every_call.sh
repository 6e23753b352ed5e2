#!/bin/sh
# Releases a program that has whole numbers as peers, and makes every call of a ladder.
set -eu
. test/callers/ladder_files.sh
. test/callers/release.sh

for call in $(sed -n 's/^pub fn Ladder\.\([a-z_0-9]*\).*/\1/p' $ladder_files); do
  if ! grep -q "\.$call(" tests/every_call.stet; then
    echo "tests/every_call.stet has to call $call" >&2
    exit 1
  fi
done

expect_release_to_print < tests/every_call.stet 'true, class 2, rate 1, [1, 0] then [0, 1]'
