#!/bin/sh
# Runs the built program, $PROGRAM, on the example, and checks that the example does the same after.
set -eu

cp -r "$(dirname "$0")/../example" example
cd example
go run . > ../before

"$PROGRAM" . --diff > ../preview
diff -r . "$(dirname "$0")/../example"
grep -qF 'case 1 via Rebookable' ../preview

chmod a-w disruption.go
if "$PROGRAM" . --write > /dev/null 2> ../error; then exit 1; fi
grep -qF 'disruption.go is read-only' ../error
diff -r . "$(dirname "$0")/../example"
chmod u+w disruption.go

# A link can't be replaced either, and that has to be noticed before the first file is.
mv disruption.go linked && ln -s linked disruption.go
if "$PROGRAM" . --write > /dev/null 2> ../error; then exit 1; fi
mv linked disruption.go
diff -r . "$(dirname "$0")/../example"

"$PROGRAM" . --write > /dev/null
test "$(cat ./*.go | grep -c '\.(type)')" = 1
test -z "$(gofmt -l .)"
go vet .
go run . | diff ../before -
