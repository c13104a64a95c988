#!/bin/sh
# Runs the built program, $PROGRAM, on a real package. It starts in an empty folder.
set -eu

echo 'package ops' > ops.go
test "$("$PROGRAM" .)" = 'package ops'
