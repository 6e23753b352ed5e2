#!/bin/sh
# A caller's release checks the guards in generic code again, for its own type of peer, and may
# refuse one that needs our claims. So ladder.stet and its parts, which have all of that code, may
# only keep guards on counters. Put any other in a module of core/ that isn't generic, with a
# `proved require`.
set -eu
. test/callers/ladder_files.sh

report=$(stet check -v ladder.stet 2>&1)
for file in $ladder_files; do
  if echo "$report" | grep "^$file:" | grep -v "it's on a counter"; then exit 1; fi
done
