package refactor

import (
	"cmp"
	"go/ast"
	"go/types"
	"slices"
)

// surveyed lists the code whose doings count: our package first, and then each unit of its importers.
func (p *Package) surveyed() []*compilation {
	packages := []*compilation{p.compilation}
	if p.program == nil {
		return packages
	}
	for _, f := range slices.Concat([]*folder{p.program.own}, p.program.importers) {
		for _, u := range f.units {
			if !isOwn(u.types) {
				packages = append(packages, u.compilation)
			}
		}
	}
	return packages
}

// isOwn reports whether other is a version of our package.
func isOwn(other *types.Package) bool { return other != nil && other.Path() == ownPath }

// isSurveyed reports whether we see all that a package puts in its interfaces.
func (p *Package) isSurveyed(other *types.Package) bool {
	if other == nil || p.program == nil || isOwn(other) {
		return isOwn(other)
	}
	return slices.ContainsFunc(p.program.units, func(u *unit) bool {
		return u.path == other.Path() && (u.folder.isImporter || u.folder == p.program.own)
	})
}

// versionsOf returns one of our interfaces, and then the same one as each importer sees it.
func (p *Package) versionsOf(named *types.Named) []*types.Interface {
	versions := []*types.Interface{named.Underlying().(*types.Interface)}
	if p.program == nil {
		return versions
	}
	for _, u := range p.program.own.units {
		if isOwn(u.types) {
			versions = append(versions, counterpart(u.types, named).Underlying().(*types.Interface))
		}
	}
	return versions
}

// native returns T or *T as the survey knows it, if T is at the top level of another version of our
// package, and isn't generic. It leaves any other type as it is.
func (c *compilation) native(t types.Type) types.Type {
	name := declarationOf(t)
	if name == nil || name.Pkg() == c.types || !isOwn(name.Pkg()) ||
		name.Parent() != name.Pkg().Scope() || name.Type().(*types.Named).TypeParams() != nil {
		return t
	}
	return counterpart(c.types, t)
}

// importersSwitches lists those over our interfaces, apart from the tests', by path and then line.
func (p *Package) importersSwitches() []*Switch {
	if p.program == nil {
		return nil
	}
	var switches []*Switch
	for _, f := range p.program.importers {
		released, _ := p.program.unitOf(f, nil) // It has been planned already.
		for _, s := range released.findSwitches() {
			if s.importer = released; p.switchedOver(s) != nil {
				switches = append(switches, s)
			}
		}
	}
	slices.SortStableFunc(switches, func(a, b *Switch) int { return cmp.Compare(a.file.Name, b.file.Name) })
	for i, s := range switches {
		s.ID, s.Function, s.Enclosing = len(p.switches)+i, s.importer.types.Name()+"."+s.Function, nil
		s.Obstacles = []Finding{p.finding("elsewhere", s.Function, s.stmt.Pos())}
	}
	return switches
}

// switchedOver returns the interface of ours that an importer's switch is over, if any.
func (p *Package) switchedOver(s *Switch) *types.Named {
	return p.ownInterface(p.native(s.importer.info.TypeOf(s.operand)))
}

// hasGenericCase reports whether what a case takes may depend on a type argument.
func (c *compilation) hasGenericCase(stmt *ast.TypeSwitchStmt) bool {
	return slices.ContainsFunc(clausesOf(stmt), func(clause *ast.CaseClause) bool {
		return slices.ContainsFunc(clause.List, func(expr ast.Expr) bool { return hasTypeParameter(c.info.TypeOf(expr)) })
	})
}

// importersClauses says what the cases take in the released program. A type that's declared in our
// tests isn't there, so for that it looks at the importer as it would be compiled for those.
func (p *Package) importersClauses(s *Switch) []Clause {
	takes := func(expr ast.Expr, member types.Type) bool {
		var tested *folder
		if p.fileAt(declarationOf(member).Pos()).isTest() {
			tested = p.program.own
		}
		own, importer := p.unitOnDemand(p.program.own, tested), p.unitOnDemand(s.importer.folder, tested)
		t := importer.info.TypeOf(expr)
		return t != nil && matches(counterpart(own.types, member), t)
	}
	var clauses []Clause
	for _, clause := range clausesOf(s.stmt) {
		clauses = append(clauses, Clause{Patterns: s.importer.patterns(s.family, clause, takes)})
	}
	return clauses
}

// unitOnDemand returns a version of a package that has passed, and checks it if no test has needed it.
// Go never builds such a version, so its errors don't matter.
func (p *Package) unitOnDemand(f, tested *folder) *unit {
	config, checked := p.config, len(p.program.units)
	config.Error = func(error) {}
	u, _ := p.program.unitOf(f, tested)
	for _, added := range p.program.units[checked:] {
		_ = p.program.checkUnit(added, config, newInfo())
	}
	return u
}
