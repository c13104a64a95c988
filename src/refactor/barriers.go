package refactor

import (
	"go/ast"
	"go/types"
	"slices"
)

// findBarriers lists what keeps all of a family's switches in place.
func (a *analysis) findBarriers(family *Family) []Finding {
	return slices.Concat(a.strays(family), a.uncheckedUses(family), a.unfitMembers(family), a.outsiders(family))
}

// seals returns the methods that only this package can declare.
func (family *Family) seals() []*types.Func {
	return slices.DeleteFunc(slices.Collect(family.iface.Methods()), func(method *types.Func) bool {
		return method.Exported() || method.Pkg() != family.named.Obj().Pkg()
	})
}

// marks returns the methods that show that a type may be meant for the family.
func (family *Family) marks() []*types.Func {
	if seals := family.seals(); len(seals) > 0 {
		return seals
	}
	return slices.Collect(family.iface.Methods())
}

// isVisible reports whether another package can put a value in the family's interface.
func (a *analysis) isVisible(family *Family) bool {
	return slices.ContainsFunc(a.exposed, func(t types.Type) bool {
		return types.IsInterface(t) && family.includes(t)
	})
}

// outsiders says how another package could make a type that implements the interface, if there's
// also a way for such a value to come in.
func (a *analysis) outsiders(family *Family) []Finding {
	isVisible, seals := a.isVisible(family), family.seals()
	switch {
	case !isVisible && family.assertion == nil:
		return nil
	case len(seals) == 0 && isVisible:
		return []Finding{a.finding("open", family.Name, family.named.Obj().Pos())}
	case len(seals) == 0:
		return []Finding{a.finding("asserted", family.Name, family.assertion.pos)}
	}
	for _, t := range a.exposed {
		if seal, _, _ := types.LookupFieldOrMethod(t, true, a.types, seals[0].Name()); seal == nil {
			continue
		}
		// An interface can only be embedded by name, but any other value can also be pointed to.
		switch t := t.(type) {
		case *types.Struct:
			return []Finding{a.finding("embeddable", a.show(t), t.Field(0).Pos())}
		case *types.Named, *types.Alias:
			if name := t.(interface{ Obj() *types.TypeName }).Obj(); name.Exported() || !types.IsInterface(t) {
				return []Finding{a.finding("embeddable", name.Name(), name.Pos())}
			}
		}
	}
	return nil
}

// strays finds a value that the surveyed code puts in the interface, and whose type isn't a member.
func (a *analysis) strays(family *Family) []Finding {
	for _, arrival := range family.arrivals {
		var isStray bool
		if types.IsInterface(arrival.from) {
			isStray = !family.includes(arrival.from) || a.isForeign(family, arrival.from)
		} else {
			isStray = !slices.ContainsFunc(family.members, func(member types.Type) bool {
				return types.Identical(member, arrival.from)
			})
		}
		if isStray {
			return []Finding{a.finding("stray", a.show(arrival.from), arrival.pos)}
		}
	}
	return nil
}

// uncheckedUses finds a file for another build that has to do with the family, and so might bring it
// another type.
func (a *analysis) uncheckedUses(family *Family) []Finding {
	var found []Finding
	if i := slices.IndexFunc(a.ownUnchecked(), family.isUsedInPackage); i >= 0 {
		found = append(found, a.finding("unbuilt", a.ownUnchecked()[i].Name, family.named.Obj().Pos()))
	}
	if i := slices.IndexFunc(a.moduleUnchecked, family.isUsedInModule); i >= 0 {
		found = append(found, a.finding("unbuilt", a.moduleUnchecked[i].Name, family.named.Obj().Pos()))
	}
	return found
}

// unfitMembers finds what would stop us from giving each member a method of its own.
func (c *compilation) unfitMembers(family *Family) []Finding {
	pos := family.named.Obj().Pos()
	home := c.fileAt(pos)
	if _, isLiteral := c.typeSpec(family.named.Obj()).Type.(*ast.InterfaceType); !isLiteral {
		return []Finding{c.finding("borrowed_methods", family.Name, pos)}
	}
	if home.isFixed() {
		return []Finding{c.finding("fixed_file", home.Name, pos)}
	}
	if len(family.members) == 0 {
		return []Finding{c.finding("no_members", family.Name, pos)}
	}
	for i, member := range family.members {
		name := declarationOf(member)
		if i > 0 && declarationOf(family.members[i-1]) == name {
			return []Finding{c.finding("both_forms", name.Name(), family.arrivalOf(member).pos)}
		}
		file := c.fileAt(name.Pos())
		isOtherVersion := c.info.FileVersions[file.syntax] != c.info.FileVersions[home.syntax]
		if isOtherVersion || ast.IsGenerated(file.syntax) && (file.isConstrained() || file.isTest()) {
			return []Finding{c.finding("fixed_file", file.Name, name.Pos())}
		}
	}
	return nil
}
