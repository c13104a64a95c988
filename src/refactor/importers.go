package refactor

import (
	"cmp"
	"go/ast"
	"go/types"
	"slices"
)

// surveyed lists the code whose doings count: our package first, and then each unit of its importers.
func (a *analysis) surveyed() []*compilation { return a.program.alongWith(a.compilation) }

func (m *program) alongWith(ours *compilation) []*compilation {
	found := []*compilation{ours}
	for _, f := range slices.Concat([]*folder{m.own}, m.importers) {
		for _, u := range f.units {
			if !isOwn(u.types) {
				found = append(found, u.compilation)
			}
		}
	}
	return found
}

// isOwn reports whether other is a version of our package.
func isOwn(other *types.Package) bool { return other != nil && other.Path() == ownPath }

// isSurveyed reports whether we see all that a package puts in its interfaces.
func (m *program) isSurveyed(other *types.Package) bool {
	return isOwn(other) || other != nil && slices.ContainsFunc(m.units, func(u *unit) bool {
		return u.path == other.Path() && (u.folder.isImporter || u.folder == m.own)
	})
}

// versionsOf returns one of our interfaces, and then the same one as each importer sees it.
func (m *program) versionsOf(named *types.Named) []*types.Interface {
	versions := []*types.Interface{named.Underlying().(*types.Interface)}
	for _, u := range m.own.units {
		if isOwn(u.types) {
			versions = append(versions, counterpart(u.types, named).Underlying().(*types.Interface))
		}
	}
	return versions
}

// native returns T or *T as the survey knows it, if T is at the top level of another version of our
// package, and isn't generic. It leaves any other type as it is.
func (c *compilation) native(t types.Type) types.Type {
	name := declarationOf(t)
	if name == nil || name.Pkg() == c.types || !isOwn(name.Pkg()) ||
		name.Parent() != name.Pkg().Scope() || name.Type().(*types.Named).TypeParams() != nil {
		return t
	}
	return counterpart(c.types, t)
}

// importersSwitches lists those over our interfaces, apart from the tests', by path and then line.
func (a *analysis) importersSwitches(firstID int) []*Switch {
	var switches []*Switch
	for _, f := range a.program.importers {
		released, _ := a.program.unitOf(f, nil) // It has been planned already.
		for _, s := range released.findSwitches() {
			if s.importer = released; a.switchedOver(s) != nil {
				switches = append(switches, s)
			}
		}
	}
	slices.SortStableFunc(switches, func(s, other *Switch) int { return cmp.Compare(s.file.Name, other.file.Name) })
	for i, s := range switches {
		s.ID, s.Function, s.Enclosing = firstID+i, s.importer.types.Name()+"."+s.Function, nil
	}
	return switches
}

// switchedOver returns the interface of ours that an importer's switch is over, if any.
func (a *analysis) switchedOver(s *Switch) *types.Named {
	return a.ownInterface(a.native(s.importer.info.TypeOf(s.operand)))
}

// hasGenericCase reports whether what a case takes may depend on a type argument.
func (c *compilation) hasGenericCase(stmt *ast.TypeSwitchStmt) bool {
	return slices.ContainsFunc(clausesOf(stmt), func(clause *ast.CaseClause) bool {
		return slices.ContainsFunc(clause.List, func(expr ast.Expr) bool { return hasTypeParameter(c.info.TypeOf(expr)) })
	})
}

// importersClauses says what the cases take in the released program. A type that's declared in our
// tests isn't there, so for that it looks at the importer as it would be compiled for those.
func (a *analysis) importersClauses(s *Switch) []Clause {
	takes := func(expr ast.Expr, member types.Type) bool {
		var tested *folder
		if a.fileAt(declarationOf(member).Pos()).isTest() {
			tested = a.program.own
		}
		own, importer := a.unitOnDemand(a.program.own, tested), a.unitOnDemand(s.importer.folder, tested)
		t := importer.info.TypeOf(expr)
		return t != nil && matches(counterpart(own.types, member), t)
	}
	var clauses []Clause
	for _, clause := range clausesOf(s.stmt) {
		clauses = append(clauses, Clause{Patterns: s.importer.patterns(s.family, clause, takes)})
	}
	return clauses
}

// unitOnDemand returns a version of a package that has passed, and checks it if no test has needed it.
// Go never builds such a version, so its errors don't matter.
func (a *analysis) unitOnDemand(f, tested *folder) *unit {
	config, checked := a.config, len(a.program.units)
	config.Error = func(error) {}
	u, _ := a.program.unitOf(f, tested)
	for _, added := range a.program.units[checked:] {
		_ = a.program.checkUnit(added, config, newInfo())
	}
	return u
}
