#!/bin/sh
# Whatever the user's Go settings, a preview changes no file and downloads nothing.
set -eu

mkdir module
echo 'module airline.example' > module/go.mod
printf 'package ops\n\nimport _ "errors"\n' > module/ops.go
cp -r module original

GOFLAGS=-mod=mod "$PROGRAM" module > /dev/null
diff -r original module
