package main

import "time"

// A Disruption is something that went wrong with a flight.
type Disruption interface {
	isDisruption()
}

// Rebookable disruptions leave passengers needing another flight.
type Rebookable interface {
	NextFlight() string
}

type Delay struct{ By time.Duration }

func (Delay) isDisruption() {}

type Diversion struct{ Airport string }

func (Diversion) isDisruption()        {}
func (d Diversion) NextFlight() string { return "the shuttle from " + d.Airport }

type Cancellation struct{ Cause string }

func (*Cancellation) isDisruption()      {}
func (*Cancellation) NextFlight() string { return "tomorrow's first flight" }
