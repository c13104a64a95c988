package main

import (
	"fmt"
	"strings"
	"time"
)

func announce(flight string, d Disruption) string {
	switch d := d.(type) {
	case nil:
		return flight + " is on time"
	case Delay:
		return fmt.Sprintf("%s is %v late", flight, d.By)
	case Diversion:
		return flight + " is going to " + strings.ToUpper(d.Airport)
	default:
		return flight + ": please ask at the desk"
	}
}

func rebook(d Disruption) string {
	switch d := d.(type) {
	case Rebookable:
		return d.NextFlight()
	case *Cancellation: // Never runs, since a *Cancellation is Rebookable.
		return "a refund"
	}
	return "the same flight"
}

func compensation(day []Disruption) (euros int) {
	for _, d := range day {
		switch d := d.(type) {
		case Delay:
			if d.By < 3*time.Hour {
				continue
			}
			euros += 250
		case Diversion, *Cancellation:
			euros += 400
		}
	}
	return euros
}

func audit(d Disruption) {
	switch d.(type) {
	case *Cancellation:
		defer fmt.Println("  the regulator was told")
	}
	fmt.Println("  audited")
}
