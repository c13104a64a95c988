#!/bin/sh
# Runs --whole-module on a real module, whose packages and tests import each other in awkward ways.
set -eu

mkdir module && cd module  # Go ignores a go.mod at the top of the temporary folder.
put() { mkdir -p "$(dirname "$1")"; cat > "$1"; }
printf 'module airline.example\n\ngo 1.22\n' > go.mod

put ops/ops.go <<'END'
package ops

import (
	"time"

	"airline.example/clock"
)

type Disruption interface{ Until() clock.Time }
type Delay struct{ By time.Duration }
type Diversion struct{}

func (Delay) Until() clock.Time     { return 1 }
func (Diversion) Until() clock.Time { return 2 }

func Severity(d Disruption) int {
	switch d.(type) {
	case Delay:
		return 1
	}
	return 0
}
END

# ops imports clock, whose external test imports ops, and an unrelated package that imports clock.
echo 'package clock; type Time int' | put clock/clock.go
echo 'package clock; const Noon Time = 12' | put clock/export_test.go
echo 'package shift; import "airline.example/clock"; func End(t clock.Time) clock.Time { return t + 8 }' | put shift/shift.go
put clock/clock_test.go <<'END'
package clock_test

import ("fmt"; "airline.example/clock"; "airline.example/ops"; "airline.example/shift")

func Example() {
	fmt.Println(shift.End(clock.Noon)+ops.Delay{}.Until(), ops.Severity(ops.Delay{}))
	// Output: 21 1
}
END

# An importer below FOLDER has a generator, and takes samples from a folder that's usually skipped.
put ops/view/view.go <<'END'
package view

import ("fmt"; "time"; "airline.example/ops"; "airline.example/ops/view/testdata/samples")

func Show(x any) string { return fmt.Sprint(x, ops.Severity(samples.One), ops.Delay{By: time.Hour}) }
END
printf '//go:build ignore\n\npackage main\n\nfunc main() {}\n' | put ops/view/gen.go
echo 'package samples; import "airline.example/ops"; var One ops.Disruption = ops.Delay{}' | put ops/view/testdata/samples/s.go
echo 'package main; import "airline.example/ops/view"; func main() { println(view.Show(1)) }' | put main.go

go run . > ../before 2>&1
cp -r . ../original

# The files that were just added have to keep the switch, for this reason and with any further options.
# They're then removed.
stays() {
  "$PROGRAM" ops --whole-module --write ${3-} > ../report
  grep -qF "stays: $2" ../report
  rm $1
  diff -r . ../original
}

echo 'package clock; type Fake struct{}; func (Fake) Until() Time { return 0 }' > clock/fake_test.go
echo 'package clock_test; import ("airline.example/clock"; "airline.example/ops"); var n = ops.Severity(clock.Fake{})' > clock/use_test.go
stays 'clock/fake_test.go clock/use_test.go' 'clock.Fake gets into the interface'

echo 'package samples; import "airline.example/ops"; var Two ops.Disruption = struct{ ops.Delay }{}' > ops/view/testdata/samples/t.go
stays ops/view/testdata/samples/t.go 'struct{Delay} gets into the interface'

printf '//go:build ignore\n\npackage main\n\nimport "airline.example/ops"\n\nfunc main() { ops.Severity(&ops.Delay{}) }\n' > shift/gen.go
stays shift/gen.go "../shift/gen.go isn't built on this platform"

echo 'package main; import "encoding/gob"; func register(x any) { gob.Register(x) }' > wire.go
stays wire.go 'Disruption is filled from another interface, so outside types could reach it (../wire.go:1)'

# shift is no importer, and is only compiled from its source for clock's tests.
echo 'package shift; func Ranks(x any) bool { _, ok := x.(interface{ Rank() (int, bool) }); return ok }' > shift/rank.go
stays shift/rank.go 'the name Rank could make ../shift/rank.go treat these types differently' --name=Severity=Rank

# A stand-in for go edits an importer after it's been read.
mkdir ../stand_ins
printf '#!/bin/sh\necho "// edited" >> "%s/main.go"\nexec "%s" "$@"\n' "$PWD" "$(command -v go)" > ../stand_ins/go
chmod +x ../stand_ins/go
if PATH="$PWD/../stand_ins:$PATH" "$PROGRAM" ops --whole-module --write > /dev/null 2> ../error; then exit 1; fi
grep -qF 'changed by someone else' ../error
cp ../original/main.go main.go
diff -r . ../original

# FOLDER may be named from inside it, or by a link.
ln -s module/ops ../link
"$PROGRAM" ../link --whole-module > ../report
(cd ops && "$PROGRAM" . --whole-module) | diff ../report -

"$PROGRAM" ops --whole-module --write | grep -qF 'Rewrote ops.go.'
diff -r -x ops.go . ../original
go run . 2>&1 | diff ../before -
go test ./... > /dev/null
