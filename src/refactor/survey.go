package refactor

import (
	"go/ast"
	"go/token"
	"go/types"
	"slices"
	"sync"
)

// These types mirror those of survey.stet, which describes them.

type Survey struct {
	Families        []*Family
	Others          []*Switch
	UnexportedNames []string
}

type Family struct {
	Name            string
	At              string
	Members         []string
	MemberSelectors []string
	Barriers        []Finding
	Switches        []*Switch

	named     *types.Named
	iface     *types.Interface
	versions  []*types.Interface // iface, and the same as importers see it
	members   []types.Type
	arrivals  []flow
	assertion *flow // the first that can bring in a value unseen, if any
}

type Switch struct {
	ID        int
	Function  string
	At        string
	Line      int
	Clauses   []Clause
	Obstacles []Finding
	Enclosing []int
	IsGeneric bool

	importer *unit // nil if it's in our package
	family   *Family
	file     *source
	decl     ast.Node // the top-level function or variable that it's in
	stmt     *ast.TypeSwitchStmt
	operand  ast.Expr
	bodies   []*clauseBody

	signature    *types.Signature // of the innermost function around it
	label        *ast.LabeledStmt
	endsFunction bool // nothing comes between it and the end of that function
	endsLoop     bool // nothing comes between it and a loop's next turn
}

// IsElsewhere reports whether the switch is in an importer.
func (s *Switch) IsElsewhere() bool { return s.importer != nil }

type Clause struct {
	Patterns  []Pattern
	Obstacles []Finding
	OwnType   *Finding
}

type Pattern struct {
	IsNil, IsInterface bool
	Name               string
	Members            []int
}

// A Finding's Reason is the name of a row of the table Reason.
type Finding struct {
	Reason  string
	Subject string
	At      string
}

// Survey returns the facts about the package's type switches.
func (p *Package) Survey() Survey { return p.survey }

// An analysis has the facts about a version that don't depend on any one family.
type analysis struct {
	*version
	scope
	traffic  *traffic     // findAllMembers adds what an importer that wasn't read could pass in.
	embedded []*types.Var // the package's embedded fields

	// Few packages need these, so they're found on demand.
	ownUnchecked     func() []uncheckedFile
	sharedInterfaces func() []types.Type
}

func analyze(v *version, around scope) *analysis {
	a := &analysis{
		version:      v,
		scope:        around,
		traffic:      v.findTraffic(around.program.alongWith(v.compilation)),
		embedded:     v.findEmbeddedFields(),
		ownUnchecked: sync.OnceValue(v.readPackage),
	}
	a.sharedInterfaces = sync.OnceValue(a.findSharedInterfaces)
	return a
}

// takeSurvey finds the families of the package's switches, then their members, and then the facts that
// depend on those, in this build and in the others. It returns those others too.
func (a *analysis) takeSurvey(switches []*Switch) (Survey, []otherBuild) {
	families, others := a.groupSwitches(switches)
	a.findAllMembers(families)
	for _, family := range families {
		a.completeFamily(family)
	}
	otherBuilds := a.compareBuilds(families)
	return Survey{families, others, a.findUnexportedNames()}, otherBuilds
}

// groupSwitches groups ours, and then the importers', by the interface that they switch over. The
// others have no grid.
func (a *analysis) groupSwitches(switches []*Switch) (families []*Family, others []*Switch) {
	byInterface := map[*types.Named]*Family{}
	join := func(s *Switch, named *types.Named) {
		if byInterface[named] == nil {
			byInterface[named] = &Family{
				Name: named.Obj().Name(), At: a.at(named.Obj().Pos()),
				named: named, iface: named.Underlying().(*types.Interface), versions: a.program.versionsOf(named),
			}
			families = append(families, byInterface[named])
		}
		s.family = byInterface[named]
		s.family.Switches = append(s.family.Switches, s)
	}
	for _, s := range switches {
		operandType := a.info.TypeOf(s.operand)
		named := a.ownInterface(operandType)
		if named == nil {
			s.Obstacles = append(s.Obstacles, a.finding("no_family", a.show(operandType), s.stmt.Pos()))
		} else if local := a.localTypeInCases(s.stmt); local != nil {
			s.Obstacles = append(s.Obstacles, a.finding("local_name", local.Name, local.Pos()))
		}
		if len(s.Obstacles) > 0 {
			others = append(others, s)
		} else {
			join(s, named)
		}
	}
	for _, s := range a.importersSwitches(len(switches)) {
		if s.importer.hasGenericCase(s.stmt) {
			others = append(others, s)
		} else {
			join(s, a.switchedOver(s))
		}
	}
	return families, others
}

// findUnexportedNames lists those that a field or a method has, or may have in another build.
func (v *version) findUnexportedNames() []string {
	var names []string
	for _, object := range v.info.Defs {
		if object != nil && object.Parent() == nil {
			names = append(names, object.Name())
		}
	}
	for _, file := range v.contents.ownUnbuilt() {
		names = append(names, identifiersIn(file.Source)...)
	}
	return slices.DeleteFunc(distinct(names), token.IsExported)
}

// ownInterface returns t if it's an interface at the top level of this package, and isn't generic.
func (c *compilation) ownInterface(t types.Type) *types.Named {
	named, ok := types.Unalias(t).(*types.Named)
	if ok && types.IsInterface(named) && c.isTopLevel(named.Obj()) && named.TypeParams() == nil {
		return named
	}
	return nil
}

// localTypeInCases finds a type parameter, or another type that only the function can name.
func (c *compilation) localTypeInCases(stmt *ast.TypeSwitchStmt) *ast.Ident {
	for _, clause := range clausesOf(stmt) {
		for _, expr := range clause.List {
			for node := range ast.Preorder(expr) {
				if id, ok := node.(*ast.Ident); ok && c.isLocal(c.info.Uses[id]) {
					return id
				}
			}
		}
	}
	return nil
}

// completeFamily adds the facts that depend on a family's members.
func (a *analysis) completeFamily(family *Family) {
	family.Barriers = a.findBarriers(family)
	for _, member := range family.members {
		family.Members = append(family.Members, a.show(member))
	}
	family.addMemberSelectors(a.types)
	takes := func(expr ast.Expr, member types.Type) bool { return matches(member, a.info.TypeOf(expr)) }
	for _, s := range family.Switches {
		if s.IsElsewhere() {
			s.Clauses = a.importersClauses(s)
			continue
		}
		s.Obstacles = a.findObstacles(s)
		for _, clause := range clausesOf(s.stmt) {
			body := a.readClause(s, clause)
			s.bodies = append(s.bodies, body)
			s.Clauses = append(s.Clauses, Clause{a.patterns(family, clause, takes), body.obstacles, a.findOwnType(clause)})
		}
	}
}

func (c *compilation) patterns(family *Family, clause *ast.CaseClause, takes func(ast.Expr, types.Type) bool) []Pattern {
	var patterns []Pattern
	for _, expr := range clause.List {
		if c.info.Types[expr].IsNil() {
			patterns = append(patterns, Pattern{IsNil: true})
			continue
		}
		t := c.info.TypeOf(expr)
		pattern := Pattern{IsInterface: types.IsInterface(t), Name: c.show(t)}
		for i, member := range family.members {
			if takes(expr, member) {
				pattern.Members = append(pattern.Members, i)
			}
		}
		patterns = append(patterns, pattern)
	}
	return patterns
}

// matches reports whether `case t` takes a member.
func matches(member, t types.Type) bool {
	iface, isInterface := t.Underlying().(*types.Interface)
	return types.Identical(member, t) || isInterface && types.Implements(member, iface)
}
