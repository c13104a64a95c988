package refactor

import (
	"errors"
	"fmt"
	"go/types"
	"slices"
)

var errInitOrder = errors.New("the package's variables would be initialized in another order")

// Check type-checks a new version of the folder's files, in each of the package's builds, and
// any importers against it.
//
// It also checks the order in which the package's variables are initialized. Go works that out from
// the functions that each one's value calls, and doesn't look behind an interface's method. So a
// move can make a variable be read before it's set. The other checks are of what go/types can't see
// either: circular interfaces, directives, and the new methods' names.
func (p *Package) Check(files []File) error {
	after, err := loadVersion(files, p.config)
	if err == nil {
		err = p.checkImporters(after)
	}
	if err != nil {
		return fmt.Errorf("the new package wouldn't pass type checking: %w", err)
	}
	if slices.ContainsFunc(p.survey.Families, after.makesCircular) {
		return errors.New("the new package wouldn't compile, since an unnamed interface would refer to itself")
	}
	if !slices.Equal(ranks(after.info.InitOrder), ranks(p.info.InitOrder)) {
		return errInitOrder
	}
	for i, file := range p.files {
		if !slices.Equal(after.files[i].placedDirectives(), file.placedDirectives()) {
			return fmt.Errorf("formatting would change the meaning of a directive in %s", file.Name)
		}
	}
	for _, before := range p.otherBuilds {
		other := after.checkBuild(after.namesakes(before.files), &types.Info{})
		if len(other.errors) > before.errorCount {
			return errors.New("the new package wouldn't pass type checking on another platform, or with other tags")
		}
		if !slices.Equal(ranks(other.info.InitOrder), before.initRanks) {
			return fmt.Errorf("in one of its other builds, %w", errInitOrder)
		}
	}
	return p.checkNames(after)
}

// newMethods returns a family's interface in this version of the package, and the methods that it has gained.
func (v *version) newMethods(family *Family) (*types.Interface, []*types.Func) {
	iface := counterpart(v.types, family.named).Underlying().(*types.Interface)
	old := slices.Collect(family.iface.ExplicitMethods())
	return iface, slices.DeleteFunc(slices.Collect(iface.ExplicitMethods()), func(method *types.Func) bool {
		return slices.ContainsFunc(old, func(other *types.Func) bool { return other.Name() == method.Name() })
	})
}

// makesCircular reports whether a new method leads back to its family through unnamed interfaces. No
// one clause need be at fault, since the way may be through another family's new method.
func (v *version) makesCircular(family *Family) bool {
	iface, added := v.newMethods(family)
	grown := Family{versions: []*types.Interface{iface}}
	return slices.ContainsFunc(added, func(method *types.Func) bool { return grown.isSpelledOutIn(method.Type()) })
}

// namesakes returns this version of each of the files.
func (v *version) namesakes(files []*source) []*source {
	byName := map[string]*source{}
	for _, file := range slices.Concat(v.files, v.contents.ownUnbuilt()) {
		byName[file.Name] = file
	}
	var found []*source
	for _, file := range files {
		found = append(found, byName[file.Name])
	}
	return found
}

// ranks gives each initializer's place in the source, among the others. No move changes those.
func ranks(order []*types.Initializer) []int {
	places := make([]int, len(order))
	for i, initializer := range order {
		places[i] = int(initializer.Rhs.Pos())
	}
	sorted := slices.Sorted(slices.Values(places))
	for i, place := range places {
		places[i], _ = slices.BinarySearch(sorted, place)
	}
	return places
}
