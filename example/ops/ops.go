// Package ops exports its family of types, to try --whole-module on.
package ops

type Disruption interface{ isDisruption() }

type Delay struct{ Minutes int }
type Diversion struct{ Airport string }

func (Delay) isDisruption()     {}
func (Diversion) isDisruption() {}

func Severity(d Disruption) int {
	switch d.(type) {
	case Delay:
		return 1
	case Diversion:
		return 2
	}
	return 0
}
