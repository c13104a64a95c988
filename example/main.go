// A small operations desk, to try transpose on.
package main

import (
	"fmt"
	"time"
)

func main() {
	day := []Disruption{nil, Delay{time.Hour}, Delay{4 * time.Hour}, Diversion{"lgw"}, &Cancellation{"fog"}}
	for _, d := range day {
		fmt.Printf("%s; take %s\n", announce("BA117", d), rebook(d))
		audit(d)
	}
	fmt.Println("compensation:", compensation(day))
}
