// Package board imports ops, and has a switch of its own.
package board

import "airline/ops"

func Color(d ops.Disruption) string {
	switch d.(type) {
	case ops.Delay:
		return "amber"
	default:
		return "red"
	}
}
