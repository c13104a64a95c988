// The Go side of golang.stet. It only converts between Stet's types and those of refactor.
package main

import (
	"go/token"

	"transposer/src/refactor"
)

type Package struct{ loaded *refactor.Package }

func DependenciesOf(files []File) Dependencies {
	return Dependencies(refactor.FindDependencies(each(files, fileIn)))
}

func IsMethodName(name string) bool { return token.IsIdentifier(name) && name != "_" }

func Imports(files []File) ([]string, error) {
	paths, err := refactor.Imports(each(files, fileIn))
	return paths, invalid(err)
}

func ImportersNeeds(files []File, module Module) ([]Needs, error) {
	needs, err := refactor.ImportersNeeds(each(files, fileIn), moduleIn(&module))
	return each(needs, needsOut), invalid(err)
}

func PackageLoad(files []File, surroundings Surroundings) (*Package, error) {
	exports := map[string][]byte{}
	for _, export := range surroundings.Exports {
		exports[export.Path] = export.Archive
	}
	version := ""
	if surroundings.GoVersion != nil {
		version = "go" + *surroundings.GoVersion
	}
	loaded, err := refactor.Load(each(files, fileIn), exports, each(surroundings.Mentions, fileIn), version, moduleIn(surroundings.Module))
	return &Package{loaded}, invalid(err)
}

func (p *Package) Survey() Survey {
	survey := p.loaded.Survey()
	return Survey{
		Families:        each(survey.Families, familyOut),
		Others:          each(survey.Others, switchOut),
		UnexportedNames: survey.UnexportedNames,
	}
}

func (p *Package) Rewrite(moves []Move) ([]File, error) {
	files, err := p.loaded.Rewrite(each(moves, moveIn))
	return each(files, fileOut), invalid(err)
}

func (p *Package) Check(files []File) error {
	return invalid(p.loaded.Check(each(files, fileIn)))
}

func moduleIn(module *Module) *refactor.Module {
	if module == nil {
		return nil
	}
	return &refactor.Module{OwnPath: module.OwnPath, Neighbors: each(module.Neighbors, neighborIn)}
}

func neighborIn(neighbor Neighbor) refactor.Neighbor {
	return refactor.Neighbor{Path: neighbor.Path, Files: each(neighbor.Files, fileIn), IsImporter: neighbor.IsImporter}
}

func needsOut(needs refactor.Needs) Needs { return Needs(needs) }

func moveIn(move Move) refactor.Move { return refactor.Move(move) }

func fileOut(file refactor.File) File { return File(file) }

func familyOut(family *refactor.Family) Family {
	return Family{
		Name:            family.Name,
		At:              family.At,
		Members:         family.Members,
		MemberSelectors: family.MemberSelectors,
		Barriers:        each(family.Barriers, findingOut),
		Switches:        each(family.Switches, switchOut),
	}
}

func switchOut(s *refactor.Switch) Switch {
	return Switch{
		ID:          s.ID,
		Function:    s.Function,
		At:          s.At,
		Line:        s.Line,
		Clauses:     each(s.Clauses, clauseOut),
		Obstacles:   each(s.Obstacles, findingOut),
		Enclosing:   s.Enclosing,
		IsGeneric:   s.IsGeneric,
		IsElsewhere: s.IsElsewhere(),
	}
}

func clauseOut(clause refactor.Clause) Clause {
	out := Clause{Patterns: each(clause.Patterns, patternOut), Obstacles: each(clause.Obstacles, findingOut)}
	if clause.OwnType != nil {
		found := findingOut(*clause.OwnType)
		out.OwnType = &found
	}
	return out
}

func patternOut(pattern refactor.Pattern) Pattern {
	switch {
	case pattern.IsNil:
		return PatternNilValue{}
	case pattern.IsInterface:
		return PatternInterface{Name: pattern.Name, Implementers: pattern.Members}
	case len(pattern.Members) == 0:
		return PatternConcrete{}
	}
	return PatternConcrete{Member: &pattern.Members[0]}
}

func findingOut(finding refactor.Finding) Finding {
	return Finding{Reason: Reason(finding.Reason), Subject: finding.Subject, At: finding.At}
}

func invalid(err error) error {
	if err == nil {
		return nil
	}
	return Invalid{Message: err.Error()}
}

func fileIn(file File) refactor.File { return refactor.File(file) }

func each[From, To any](items []From, convert func(From) To) []To {
	converted := make([]To, len(items))
	for i, item := range items {
		converted[i] = convert(item)
	}
	return converted
}
