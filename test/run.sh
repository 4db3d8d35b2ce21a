#!/bin/sh
# Runs the built program, $PROGRAM, on real folders. It starts in an empty one.
set -eu

mkdir -p volume/sub outside
echo data > volume/sub/file
echo data > outside/file
ln -s ../outside volume/link
test "$("$PROGRAM" volume)" = '4 entries'

odd=$(printf 'b\377d')
mv volume "$odd"
test "$("$PROGRAM" "$odd")" = '4 entries'
if "$PROGRAM" missing 2> err; then exit 1; fi
