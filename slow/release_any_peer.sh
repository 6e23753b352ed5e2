#!/bin/sh
# Releases a program that makes every call of a ladder, once for each kind of peer. Run it from the
# package's folder. It takes a few minutes.
set -eu
. test/callers/release.sh

# The arguments are the peer's type, a peer, and any declaration that they need.
release_with_peer() {
  echo "Ladder<$1>"
  { sed "s/<Int>(7)/<$1>($2)/" tests/every_call.stet; printf '\n%s\n' "${3:-}"; } |
    expect_release_to_print 'true, class 2, rate 1, [1, 0] then [0, 1]'
}

release_with_peer 'Text' '"buoy"'
release_with_peer 'Text?' 'none'
release_with_peer '(Text, u16)' '("buoy", 80)'
release_with_peer '[u8; 6]' '[1, 2, 3, 4, 5, 6]'
release_with_peer 'List<u8>' '[1, 2]'
release_with_peer 'Frozen<Text>' 'Frozen.of("buoy")'
release_with_peer 'Channel' '3' 'type Channel = Int where 1 <= it <= 13'
release_with_peer 'Station' 'Station { name: "buoy" }' 'data Station { name: Text, port: u16 = 80 }'
release_with_peer 'Route' ':via(:direct, "mast")' 'type Route = direct | via(Route, Text)'
