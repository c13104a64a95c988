package refactor

import (
	"go/types"
	"slices"
)

// includes reports whether t has the family's methods.
func (family *Family) includes(t types.Type) bool {
	return slices.ContainsFunc(family.versions, func(iface *types.Interface) bool { return types.Implements(t, iface) })
}

// mayInclude is like includes, but allows for any type arguments that generic code could be given.
func (family *Family) mayInclude(t types.Type) bool {
	return slices.ContainsFunc(family.versions, func(iface *types.Interface) bool { return mayImplement(t, iface) })
}

func mayImplement(t types.Type, iface *types.Interface) bool {
	for wanted := range iface.Methods() {
		found, _, _ := types.LookupFieldOrMethod(t, false, wanted.Pkg(), wanted.Name())
		method, ok := found.(*types.Func)
		if !ok || !types.Identical(method.Type(), wanted.Type()) && !hasTypeParameter(method.Type()) {
			return false
		}
	}
	return true
}

func hasTypeParameter(t types.Type) bool {
	for part := range reachableTypes(t) {
		if _, ok := part.(*types.TypeParam); ok {
			return true
		}
	}
	return false
}

// isEmbeddedIn reports whether t is the family's interface or embeds it, and so gets its new methods.
func (family *Family) isEmbeddedIn(t types.Type) bool {
	iface, ok := t.Underlying().(*types.Interface)
	return ok && (slices.Contains(family.versions, iface) ||
		slices.ContainsFunc(slices.Collect(iface.EmbeddedTypes()), family.isEmbeddedIn))
}

// isSpelledOutIn reports whether t is written with an unnamed interface that gets the family's methods.
// If one of those had t in its signature, that interface would be a part of itself. go/types may
// allow that, but the compiler doesn't.
func (family *Family) isSpelledOutIn(t types.Type) bool {
	seen := map[types.Type]bool{}
	for queue := []types.Type{t}; len(queue) > 0; queue = queue[1:] {
		next := types.Unalias(queue[0])
		if seen[next] {
			continue
		}
		seen[next] = true
		if iface, isUnnamed := next.(*types.Interface); isUnnamed {
			if family.isEmbeddedIn(iface) {
				return true
			}
			for method := range iface.Methods() { // It also has those of the named ones that it embeds.
				queue = append(queue, method.Type())
			}
		}
		for part := range partsOf(next) {
			queue = append(queue, part)
		}
	}
	return false
}

// widens reports whether an assertion can bring in a value that no conversion shows. Without a seal,
// even an interface that has all the same methods may have been filled by another package.
func (a *analysis) widens(family *Family, assertion flow) bool {
	return assertion.to == nil || family.mayInclude(assertion.to) && !family.includes(assertion.from) ||
		family.isEmbeddedIn(assertion.to) && len(family.seals()) == 0 &&
			(!family.isEmbeddedIn(assertion.from) || a.isForeign(family, assertion.from))
}

// findArrivals lists the conversions whose values may end up in the family's interface.
func (a *analysis) findArrivals(family *Family) {
	for _, assertion := range a.traffic.assertions {
		if a.widens(family, assertion) {
			family.assertion = &assertion
			break
		}
	}
	for _, conversion := range a.traffic.conversions {
		isDirect := conversion.to != nil && family.mayInclude(conversion.to)
		mayFollow := conversion.to == nil || family.assertion != nil
		if isDirect || mayFollow && family.mayInclude(conversion.from) {
			family.arrivals = append(family.arrivals, conversion)
		}
	}
}

func (family *Family) arrivalOf(t types.Type) *flow {
	for _, arrival := range family.arrivals {
		if types.Identical(arrival.from, t) {
			return &arrival
		}
	}
	return nil
}

// findAllMembers finds each family's members. An importer may pass in any type that a grid shows, and
// the package may hand that on to another family, which then has to have it in the same form.
func (a *analysis) findAllMembers(families []*Family) {
	for {
		var values, pointers []flow
		for _, family := range families {
			family.arrivals, family.members = nil, nil
			a.findArrivals(family)
			a.findMembers(family)
			for _, member := range a.newlyImportable(family) {
				passed := flow{member, family.named, declarationOf(member).Pos()}
				if _, ok := member.(*types.Pointer); ok {
					pointers = append(pointers, passed)
				} else {
					values = append(values, passed)
				}
			}
		}
		switch {
		case len(pointers) > 0: // These go first, since a T that was only a guess gives way to *T.
			a.traffic.conversions = append(a.traffic.conversions, pointers...)
		case len(values) > 0:
			a.traffic.conversions = append(a.traffic.conversions, values...)
		default:
			return
		}
	}
}

// newlyImportable lists the members that an importer could put in the interface, directly or by
// way of an assertion, and that the traffic doesn't yet put there.
func (a *analysis) newlyImportable(family *Family) []types.Type {
	if !a.isVisible(family) && family.assertion == nil {
		return nil
	}
	return slices.DeleteFunc(slices.Clone(family.members), func(member types.Type) bool {
		isKnown := func(arrival flow) bool { return arrival.to == family.named && types.Identical(arrival.from, member) }
		return !slices.Contains(a.exposed, declarationOf(member).Type()) || slices.ContainsFunc(family.arrivals, isKnown)
	})
}

// findMembers lists the package's types that implement the family's interface. If T does then so
// does *T, which a switch treats as another type, so it goes by which of them the code uses.
func (a *analysis) findMembers(family *Family) {
	for _, named := range a.concreteTypes() {
		pointer := types.NewPointer(named)
		usesValue, usesPointer := family.arrivalOf(named) != nil, family.arrivalOf(pointer) != nil
		switch {
		case !family.includes(pointer):
		case usesValue && usesPointer:
			family.members = append(family.members, named, pointer)
		case !usesValue && !usesPointer && a.isOnlyABase(named):
		case usesPointer || !family.includes(named) || !usesValue && a.entersAnother(pointer):
			family.members = append(family.members, pointer)
		default:
			family.members = append(family.members, named)
		}
	}
}

// addMemberSelectors adds the names of the members' fields and methods in one build of the package.
func (family *Family) addMemberSelectors(version *types.Package) {
	for _, member := range family.members {
		for _, selector := range selectorsOf(counterpart(version, member)) {
			if selector.Exported() || isOwn(selector.Pkg()) { // To Go, another package's name is another name.
				family.MemberSelectors = append(family.MemberSelectors, selector.Name())
			}
		}
	}
	family.MemberSelectors = distinct(family.MemberSelectors)
}

// entersAnother reports whether the package puts t in any of its own interfaces. A family that never
// gets the type takes that form too, or a method couldn't hand its receiver to the other interface.
func (a *analysis) entersAnother(t types.Type) bool {
	return slices.ContainsFunc(a.traffic.conversions, func(conversion flow) bool {
		return types.Identical(conversion.from, t) && a.ownInterface(conversion.to) != nil
	})
}

// concreteTypes lists the types that can be given a method.
func (c *compilation) concreteTypes() []*types.Named {
	var concrete []*types.Named
	for _, object := range c.topLevel() {
		named, ok := object.Type().(*types.Named)
		if ok && named.Obj() == object && !types.IsInterface(named) && named.TypeParams() == nil {
			concrete = append(concrete, named)
		}
	}
	return concrete
}

// isOnlyABase reports whether a type that is never used as a member is there to be embedded.
func (a *analysis) isOnlyABase(named *types.Named) bool {
	return !named.Obj().Exported() && slices.ContainsFunc(a.embedded, func(field *types.Var) bool {
		return declarationOf(field.Type()) == named.Obj()
	})
}

func (c *compilation) findEmbeddedFields() []*types.Var {
	var fields []*types.Var
	for _, object := range c.info.Defs {
		if field, ok := object.(*types.Var); ok && field.Embedded() {
			fields = append(fields, field)
		}
	}
	return fields
}
