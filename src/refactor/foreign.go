package refactor

import (
	"go/types"
	"slices"
)

// isForeign reports whether a package that we haven't surveyed could have filled an interface that
// has the family's methods. One with no name is the same type in every package that can write it.
func (a *analysis) isForeign(family *Family, t types.Type) bool {
	if name := declarationOf(t); name != nil {
		return !a.program.isSurveyed(name.Pkg())
	}
	_, isUnnamed := types.Unalias(t).(*types.Interface)
	return isUnnamed && len(family.seals()) == 0 &&
		slices.ContainsFunc(a.sharedInterfaces(), func(shared types.Type) bool { return types.Identical(shared, t) })
}

// findSharedInterfaces lists those that such a package could hand over. They're in the type of something
// that we use of it, or in an unnamed type or a method that an assertion could find, on either side.
func (a *analysis) findSharedInterfaces() []types.Type {
	objects, carried := map[types.Object]bool{}, map[types.Type]bool{}
	for _, searched := range a.surveyed() {
		for _, object := range searched.info.Uses {
			objects[object] = true
		}
	}
	for _, step := range slices.Concat(a.traffic.conversions, a.traffic.assertions) {
		carried[step.from], carried[step.to] = true, true
	}
	delete(carried, nil)

	var shared []types.Type
	for object := range objects {
		if object.Pkg() != nil && !a.program.isSurveyed(object.Pkg()) {
			shared = append(shared, object.Type())
		}
	}
	for t := range carried {
		if declarationOf(t) == nil && !types.IsInterface(t) {
			shared = append(shared, t)
		}
		for _, selector := range selectorsOf(t) {
			if _, isMethod := selector.(*types.Func); isMethod && selector.Exported() {
				shared = append(shared, selector.Type())
			}
		}
	}
	return slices.DeleteFunc(slices.Collect(reachableTypes(shared...)), func(t types.Type) bool {
		_, isInterface := t.(*types.Interface)
		return !isInterface
	})
}
