package refactor

import (
	"cmp"
	"fmt"
	"go/ast"
	"go/token"
	"go/types"
	"maps"
	"slices"
	"strings"
)

// A growth is what a rewrite adds to one family. Go picks methods by name, even as the program runs,
// so a name that something else has can change what a program does without breaking its build.
type growth struct {
	*analysis // of the package as it was before
	family    *Family
	added     []string // the new methods' names, in any family
	unchecked []uncheckedFile
	demands   []outsideDemand
	gainers   []gainer
	isLoose   bool // The family's values can get into another interface, or to an importer that we haven't read.
}

// A gainer is a type that gets the new methods: a member, or one that embeds a member or the interface.
type gainer struct {
	types.Type
	pos       token.Pos
	selectors []types.Object
}

// checkNames fails if a method's name could change what the program does. Only a chosen one can, since
// the others are unexported, and nothing has them.
func (p *Package) checkNames(after *version) error {
	var added []string
	doubtful := map[*Family][]*types.Func{}
	for _, family := range p.survey.Families {
		_, methods := after.newMethods(family)
		for _, method := range methods {
			if method.Exported() || slices.Contains(p.survey.UnexportedNames, method.Name()) {
				added, doubtful[family] = append(added, method.Name()), append(doubtful[family], method)
			}
		}
	}
	if len(added) == 0 {
		return nil
	}
	unchecked := p.nameFinders()
	demands := p.outsideDemands(unchecked)
	for _, family := range p.survey.Families {
		if len(doubtful[family]) == 0 {
			continue
		}
		g := &growth{analysis: p.analysis, family: family, added: added, unchecked: unchecked, demands: demands}
		g.gainers, g.isLoose = g.findGainers(), g.getsLoose()
		for _, method := range doubtful[family] {
			if harm := cmp.Or(g.hiding(method), g.asserting(method), g.discovering(method), g.admitting(method)); harm != "" {
				return fmt.Errorf("the name %s %s", method.Name(), harm)
			}
		}
	}
	return nil
}

func (g *growth) isMember(t types.Type) bool {
	name := declarationOf(g.native(t))
	return slices.ContainsFunc(g.family.members, func(member types.Type) bool { return declarationOf(member) == name })
}

// isGiven reports whether the new methods are written on t itself, or on an interface that it embeds.
func (g *growth) isGiven(t types.Type) bool { return g.isMember(t) || g.family.isEmbeddedIn(t) }

func (g *growth) findGainers() []gainer {
	var gainers []gainer
	consider := func(t types.Type, pos token.Pos) {
		selectors := selectorsOf(t)
		passesOn := func(selector types.Object) bool {
			field, ok := selector.(*types.Var)
			return ok && field.Embedded() && g.isGiven(field.Type())
		}
		if g.isMember(t) || slices.ContainsFunc(selectors, passesOn) {
			gainers = append(gainers, gainer{t, pos, selectors})
		}
	}
	for _, searched := range g.surveyed() {
		for _, file := range searched.files {
			var declared ast.Expr
			for node := range ast.Preorder(file.syntax) {
				switch node := node.(type) {
				case *ast.TypeSpec:
					if name := searched.info.Defs[node.Name]; name != nil {
						declared = node.Type
						consider(name.Type(), node.Pos())
					}
				case *ast.StructType:
					if node != declared {
						consider(searched.info.TypeOf(node), node.Pos())
					}
				}
			}
		}
	}
	return gainers
}

func (g *growth) getsLoose() bool {
	var released []types.Type
	for _, step := range slices.Concat(g.traffic.conversions, g.traffic.assertions) {
		if step.to == nil || !g.family.isEmbeddedIn(step.to) {
			released = append(released, step.from)
		}
	}
	return slices.ContainsFunc(g.exposed, g.isGiven) ||
		slices.ContainsFunc(slices.Collect(reachableTypes(released...)), g.isGiven)
}

// hiding finds a type that gets something of the method's name from another that it embeds.
func (g *growth) hiding(method *types.Func) string {
	for _, t := range g.gainers {
		own, path, _ := types.LookupFieldOrMethod(t.Type, true, g.types, method.Name())
		isPromoted := func(selector types.Object) bool {
			return selector.Id() == method.Id() && (selector != own || len(path) > 1)
		}
		if slices.ContainsFunc(t.selectors, isPromoted) || !g.isMember(t.Type) && g.mayBeDeclaredUnchecked(method.Id()) {
			return fmt.Sprintf("could hide a field or a method of %s (%s)", g.show(t.Type), g.at(t.pos))
		}
	}
	return ""
}

// asserting finds an assertion or a case that the method could make a difference to.
func (g *growth) asserting(method *types.Func) string {
	for _, assertion := range g.traffic.assertions {
		if assertion.to == nil {
			continue
		}
		wanted, held := demandOf(assertion.to), demandOf(assertion.from)
		isFromFamily, isToFamily := g.family.isEmbeddedIn(assertion.from), g.family.isEmbeddedIn(assertion.to)

		// `go test` won't build an assertion between interfaces that disagree about a method.
		mayConflict := isFromFamily && wanted[method.Id()] != nil || isToFamily && held[method.Id()] != nil
		if mayConflict && g.hasTests() || (isFromFamily || g.isLoose) && g.comesToMeet(method, wanted, held) {
			return fmt.Sprintf("could change what matches %s (%s)", g.show(assertion.to), g.at(assertion.pos))
		}
	}
	return ""
}

// admitting finds an interface that leads to an open family, and has the method already. Under any
// other name Go would refuse that. No member has this one, so a value there isn't a member's.
func (g *growth) admitting(method *types.Func) string {
	if len(g.family.seals()) > 0 {
		return ""
	}
	for _, step := range slices.Concat(g.traffic.conversions, g.traffic.assertions) {
		mayEnter := step.to == nil || g.family.isEmbeddedIn(step.to)
		if mayEnter && demandOf(step.from)[method.Id()] != nil && g.family.includes(step.from) {
			return fmt.Sprintf("could let an outside type in through %s (%s)", g.show(step.from), g.at(step.pos))
		}
	}
	return ""
}

// discovering finds code that could come upon the method, though we can't see where it would.
func (g *growth) discovering(method *types.Func) string {
	if !g.isLoose {
		return ""
	}
	for _, outside := range g.demands {
		if g.comesToMeet(method, outside.demand, nil) {
			return "could make " + outside.finder + " treat these types differently"
		}
	}
	if !method.Exported() {
		return ""
	}
	if use := firstUse(g.surveyed(), methodFinders); use != nil {
		return fmt.Sprintf("could be found by reflection (%s)", g.at(use.Pos()))
	}
	for _, file := range g.unchecked {
		if file.mayCall(methodFinders) {
			return fmt.Sprintf("could be found by reflection (%s)", file.Name)
		}
	}
	return ""
}

// mayBeDeclaredUnchecked reports whether another build could give some type this field or method.
func (g *growth) mayBeDeclaredUnchecked(id string) bool {
	name := strings.TrimPrefix(id, ownPath+".")
	return slices.ContainsFunc(g.unchecked, func(file uncheckedFile) bool { return file.hasWord(name) })
}

func (a *analysis) hasTests() bool {
	return a.contents.hasExternalTests || slices.ContainsFunc(a.surveyed(), func(searched *compilation) bool {
		return slices.ContainsFunc(searched.files, (*source).isTest)
	})
}

// comesToMeet reports whether the method could give a type all that's wanted, when it has what's held.
func (g *growth) comesToMeet(method *types.Func, wanted, held demand) bool {
	if !wanted[method.Id()].mayBe(sketchOf(method.Signature())) {
		return false
	}
	ids := slices.Concat(slices.Collect(maps.Keys(wanted)), slices.Collect(maps.Keys(held)))
	return slices.ContainsFunc(g.gainers, func(t gainer) bool {
		lacks := func(id string) bool {
			return !slices.ContainsFunc(t.selectors, func(selector types.Object) bool { return selector.Id() == id }) &&
				!slices.ContainsFunc(g.added, func(name string) bool { return types.Id(g.types, name) == id }) &&
				!g.mayBeDeclaredUnchecked(id)
		}
		return !slices.ContainsFunc(ids, lacks)
	})
}
