#!/bin/sh
# Runs the built program, $PROGRAM.
set -eu

test "$("$PROGRAM" encode 171,133 1000000)" = 11101111000111
