package refactor

import (
	"go/types"
	"slices"
)

// surveyed lists the code whose doings count: our package first, and then each unit of its importers.
func (p *Package) surveyed() []*Package {
	packages := []*Package{p}
	if p.program == nil {
		return packages
	}
	for _, f := range slices.Concat([]*folder{p.program.own}, p.program.importers) {
		for _, u := range f.units {
			if !isOwn(u.types) {
				packages = append(packages, u.Package)
			}
		}
	}
	return packages
}

// isOwn reports whether other is a version of our package.
func isOwn(other *types.Package) bool { return other != nil && other.Path() == ownPath }

// isSurveyed reports whether we see all that a package puts in its interfaces.
func (p *Package) isSurveyed(other *types.Package) bool {
	if other == nil || p.program == nil || isOwn(other) {
		return isOwn(other)
	}
	return slices.ContainsFunc(p.program.units, func(u *unit) bool {
		return u.path == other.Path() && (u.folder.isImporter || u.folder == p.program.own)
	})
}

// versionsOf returns one of our interfaces, and then the same one as each importer sees it.
func (p *Package) versionsOf(named *types.Named) []*types.Interface {
	versions := []*types.Interface{named.Underlying().(*types.Interface)}
	if p.program == nil {
		return versions
	}
	for _, u := range p.program.own.units {
		if isOwn(u.types) {
			versions = append(versions, counterpart(u.types, named).Underlying().(*types.Interface))
		}
	}
	return versions
}

// native returns T or *T as the survey knows it, if T is at the top level of another version of our
// package, and isn't generic. It leaves any other type as it is.
func (p *Package) native(t types.Type) types.Type {
	name := declarationOf(t)
	if name == nil || name.Pkg() == p.types || !isOwn(name.Pkg()) ||
		name.Parent() != name.Pkg().Scope() || name.Type().(*types.Named).TypeParams() != nil {
		return t
	}
	return counterpart(p.types, t)
}
