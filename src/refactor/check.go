package refactor

import (
	"errors"
	"fmt"
	"go/types"
	"slices"
)

// Check type-checks a new version of the folder's files.
//
// It also checks the order in which the package's variables are initialized. Go works that out from
// the functions that each one's value calls, and doesn't look behind an interface's method. So a
// move can make a variable be read before it's set.
func (p *Package) Check(files []File) error {
	after, err := load(files, p.config)
	if err != nil {
		return fmt.Errorf("the new package wouldn't pass type checking: %w", err)
	}
	for i, order := range after.initOrders {
		if i >= len(p.initOrders) || !slices.Equal(ranks(order), ranks(p.initOrders[i])) {
			return errors.New("the package's variables would be initialized in another order")
		}
	}
	return nil
}

// ranks gives each initializer's place in the source, among the others. No move changes those.
func ranks(order []*types.Initializer) []int {
	places := make([]int, len(order))
	for i, initializer := range order {
		places[i] = int(initializer.Rhs.Pos())
	}
	sorted := slices.Sorted(slices.Values(places))
	for i, place := range places {
		places[i], _ = slices.BinarySearch(sorted, place)
	}
	return places
}
