#!/bin/sh
# Releases README.md's first example as a program of its own.
set -eu
. test/callers/release.sh

awk '/^```stet$/ { is_code = 1; next } /^```$/ && is_code { exit } is_code' README.md |
  expect_release_to_print 'best mode: 1'
