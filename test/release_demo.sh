#!/bin/sh
# Releases the demo as a program of its own.
set -eu
. test/callers/release.sh

expect_release_to_print < demo/main.stet \
  'calm: 300 of 300 delivered, now at 38400 bit/s' \
  'rain: 300 of 300 delivered, now at 19200 bit/s' \
  'storm: 300 of 300 delivered, now at 9600 bit/s' \
  'calm: 300 of 300 delivered, now at 38400 bit/s'
