#!/bin/sh
# Runs the built program, $PROGRAM, in an empty folder.
set -e

echo 'insert 1' | "$PROGRAM" -c 3 | grep -q '1 drops in'
