#!/bin/sh
# Runs the built program, $PROGRAM, in an empty folder.
set -e

echo 'insert 1' | "$PROGRAM" | grep -q 'Insert 1'
