#!/bin/sh
# Moves code between files whose imports differ, in a real module.
set -eu

mkdir module && cd module  # Go ignores a go.mod at the top of the temporary folder.
mkdir ops radar crew
printf 'module airline.example\n\ngo 1.21\n' > go.mod

cat > radar/radar.go <<'END'
package radar

type Tracked interface{ Track() }

func init() { println("radar is on") }
END

cat > crew/crew.go <<'END'
package crew

import "math/big"

type roster struct{ Size int }

func Roster() roster { return roster{3} }
func Pay() *big.Int  { return big.NewInt(5) }
func Rest() int      { return 10 }
END

cat > ops/kinds.go <<'END'
package main

import "html/template" // not the one that the switch uses
import str "strings"

type disruption interface{ isDisruption() }
type delay struct{}; type diversion struct{} // two on a line

func (delay) isDisruption()     {}
func (diversion) isDisruption() {}
func (diversion) Track()        {}

var banner = template.HTML(str.ToUpper("news"))
END

cat > ops/main.go <<'END'
package main

import (
	"fmt"
	"net/url"
	"strings" // only for report
	"text/template"

	"airline.example/crew"
	"airline.example/radar"
)

func report(d disruption, url *url.URL) string {
	switch d.(type) {
	case radar.Tracked:
		str := "tracked " + url.Host
		return strings.Repeat(str, 2)
	case delay:
		return template.New(fmt.Sprint(crew.Rest())).Name()
	}
	return "none"
}

func hidden(d disruption) {
	roster, pay := crew.Roster(), crew.Pay()
	switch d.(type) {
	case delay:
		fmt.Println(roster.Size)
	}
	switch d.(type) {
	case delay:
		fmt.Println(pay)
	}
}

func main() {
	for _, d := range []disruption{nil, delay{}, diversion{}} {
		fmt.Println(banner, report(d, &url.URL{Host: "tower"}), dotted(d))
		hidden(d)
	}
}
END

printf '%s\r\n' 'package main' 'import . "math"' 'func dotted(d disruption) float64 {' \
  'switch d.(type) { case delay: return Pi }' 'return 0' '}' > ops/dotted.go

go run ./ops > ../before 2>&1
"$PROGRAM" ops --write > ../report
grep -qF 'moves to the method report' ../report
grep -qF 'stays: Pi comes from a dot import' ../report
grep -qF "stays: crew.roster is a type that a method's signature couldn't name" ../report
grep -qF "stays: *big.Int is a type that a method's signature couldn't name" ../report
grep -qF '_ "airline.example/radar"' ops/main.go
grep -qF 'template2 "text/template"' ops/kinds.go
go vet ./ops
go run ./ops 2>&1 | diff ../before -
