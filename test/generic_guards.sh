#!/bin/sh
# A caller's release checks the guards in generic code again, for its own type of peer, and may
# refuse one that needs our claims. So ladder.stet, which has all of that code, may only keep guards
# on counters. Put any other in a function that isn't generic, with a `proved require`.
set -eu

report=$(stet check -v ladder.stet 2>&1)
if echo "$report" | grep '^ladder\.stet:' | grep -v "it's on a counter"; then exit 1; fi
