#!/bin/sh
# Runs the built program, $PROGRAM, on a real package. It starts in an empty folder.
set -eu

mkdir module && cd module  # Go ignores a go.mod at the top of the temporary folder.
mkdir crew ops
printf 'module airline\n\ngo 1.22\n' > go.mod
echo 'package crew; import "time"; var Rest = 10 * time.Hour' > crew/crew.go
echo 'package ops; import ("airline/crew"; "fmt"); var rest = fmt.Sprint(crew.Rest.Hours())' > ops/ops.go
test "$("$PROGRAM" ops)" = 'There are no type switches.'
